// Times a hex editor's work on a 100 MB disk image, and then whole passes over hostile contents.
// The answers go to standard output, so that two builds can be compared, and the times go to
// standard error. The argument, if there is one, is the number of rounds.

import gapsearch { GapBuffer, Searcher }
import io
import random { Rng }
import ./contents { cycle, fibonacci_word, random_bits, sector_size, utf16, zeros }

const size = 100_000_000

data Case { name: Text, pattern: List<u8> }

// Sums up the positions that were found, and the time that finding them took.
data Tally { count: Int = 0, checksum: Int = 0, time: Duration = 0s }

fn main() {
  rounds = Env.args().first()?.to_int() else 3
  var rng = random.new(1)
  io.print_error("{"".pad_end(40)}    edits forwards backwards    finds   (ms a round)")
  editing = edit_and_search(edit rng, rounds)
  hostile = cross_hostile_contents(edit rng, rounds)
  io.print_error("disk image {editing.ms()} ms, hostile contents {hostile.ms()} ms")
}

fn edit_and_search(edit rng: Rng, rounds: Int) -> Duration {
  image = contents.disk_image(edit rng, size)
  cases = editor_cases(edit rng, image)
  var buffer = GapBuffer(image), total = 0s
  for case in cases {
    var edits = Tally {}, forward = Tally {}, backward = Tally {}, finds = Tally {}
    for _ in 0..rounds {
      timed(edit edits, (edit _) => make_edits(edit rng, edit buffer))
      start = Clock.monotonic()
      searcher = Searcher(copy case.pattern)
      forward.time += Clock.monotonic() - start
      visit_matches(searcher, buffer, edit forward, edit backward)
      timed(edit finds, (edit tally) => {
        for _ in 0..if forward.count == 0 { 2 } else { 150 } {
          if searcher.find_next(buffer, rng.below(size)) is some(at) { tally.add(at) }
          if searcher.find_previous(buffer, rng.below(size)) is some(at) { tally.add(at) }
        }
      })
    }

    total += report(case.name, [edits, forward, backward, finds], rounds)
  }

  total
}

fn editor_cases(edit rng: Rng, image: [u8]) -> List<Case> {
  text_at = image[size / 2..].find_bytes("configuration") else panic("the image has text")
  [
    Case { name: "boot signature", pattern: [0x55, 0xaa] },
    Case { name: "ZIP signature", pattern: contents.zip_signature },
    Case { name: "PNG signature", pattern: contents.png_signature },
    Case { name: "ELF signature", pattern: [0x7f, 'E', 'L', 'F', 2, 1, 1] },
    Case { name: "a newline", pattern: ['\n'] },
    Case { name: "a zero", pattern: [0] },
    Case { name: "1 in 32 bits", pattern: [1, 0, 0, 0] },
    Case { name: "1,000 in 32 bits", pattern: [0xe8, 3, 0, 0] },
    Case { name: "255 in 64 bits", pattern: [0xff, 0, 0, 0, 0, 0, 0, 0] },
    Case { name: "a common word", pattern: "the".bytes },
    Case { name: "two words", pattern: "Microsoft Windows".bytes },
    Case { name: "an absent phrase", pattern: "the system is not on the network".bytes },
    Case { name: "a word in UTF-16", pattern: utf16("directory") },
    Case { name: "16 zeros", pattern: zeros(16) },
    Case { name: "32 of 0xff", pattern: cycle([0xff], 32) },
    Case { name: "the fill word, thrice", pattern: cycle(contents.fill_word, 12) },
    Case { name: "24 pixels", pattern: random_bits(edit rng, 24).map(bit => bit * 0xff) },
    Case { name: "a blank sector", pattern: zeros(sector_size) },
    Case { name: "an empty boot sector", pattern: zeros(510) + [0x55, 0xaa] },
    Case { name: "a sector of text", pattern: image[size / 2 + text_at..][..sector_size] },
    Case { name: "4,096 of 0xff", pattern: cycle([0xff], 4096) },
    Case { name: "4,096 random bytes", pattern: rng.bytes(4096) },
  ]
}

// A few small edits near one new place.
fn make_edits(edit rng: Rng, edit buffer: GapBuffer) {
  place = rng.below(buffer.size() - 1000)
  for _ in 0..2 {
    buffer.insert(place + rng.below(500), rng.bytes(1 + rng.below(16)))
    buffer.delete(place + rng.below(500), 1 + rng.below(16))
  }
}

fn cross_hostile_contents(edit rng: Rng, rounds: Int) -> Duration {
  var total = cross("zeros", zeros(size), rounds, [
    Case { name: "4 of them", pattern: zeros(4) },
    Case { name: "4,096 of them", pattern: zeros(4096) },
    Case { name: "32, the last flawed", pattern: flawed(zeros(32), 31) },
    Case { name: "512, the middle flawed", pattern: flawed(zeros(512), 256) },
  ])

  unit: List<u8> = [2, 3, 2, 2, 3]
  total += cross("repeats", cycle(unit, size), rounds, [
    Case { name: "7 bytes", pattern: cycle(unit, 7) },
    Case { name: "100 bytes", pattern: cycle(unit, 100) },
    Case { name: "32, the last flawed", pattern: flawed(cycle(unit, 32), 31) },
    Case { name: "1,000, the middle flawed", pattern: flawed(cycle(unit, 1000), 500) },
  ])

  total += cross("Fibonacci", fibonacci_word(size), rounds, [
    Case { name: "20 bytes", pattern: fibonacci_word(20) },
    Case { name: "1,000 bytes", pattern: fibonacci_word(1000) },
    Case { name: "32, the last flawed", pattern: flawed(fibonacci_word(32), 31) },
    Case { name: "233, the middle flawed", pattern: flawed(fibonacci_word(233), 116) },
  ])

  total + cross("bits", random_bits(edit rng, size), rounds, [
    Case { name: "3 of them", pattern: [0, 1, 1] },
    Case { name: "12 of them", pattern: random_bits(edit rng, 12) },
    Case { name: "32 of them", pattern: random_bits(edit rng, 32) },
    Case { name: "512 of them", pattern: random_bits(edit rng, 512) },
  ])
}

fn flawed(take pattern: List<u8>, at: Int) -> List<u8> {
  pattern[at] ^= 1
  pattern
}

fn cross(name: Str, take text: List<u8>, rounds: Int, cases: [Case]) -> Duration {
  var buffer = GapBuffer(text), total = 0s
  buffer.delete(size - 10, 10)
  buffer.move_gap(size / 2)
  for case in cases {
    var forward = Tally {}, backward = Tally {}
    for _ in 0..rounds {
      visit_matches(Searcher(copy case.pattern), buffer, edit forward, edit backward)
    }

    total += report("{name}: {case.name}", [Tally {}, forward, backward, Tally {}], rounds)
  }

  total
}

fn visit_matches(searcher: Searcher, buffer: GapBuffer, edit forward: Tally, edit backward: Tally) {
  timed(edit forward, (edit tally) => {
    for at in searcher.matches(buffer) { tally.add(at) }
  })

  timed(edit backward, (edit tally) => {
    for at in searcher.matches_backward(buffer) { tally.add(at) }
  })
}

fn Tally.add(edit self, at: Int) {
  @count += 1
  @checksum = @checksum +% at
}

fn timed(edit total: Tally, work: fn(edit Tally)) {
  start = Clock.monotonic()
  var tally = copy total
  work(edit tally)
  total = Tally { ..tally, time: tally.time + (Clock.monotonic() - start) }
}

// Returns the time that the tallies took together.
fn report(name: Str, tallies: [Tally], rounds: Int) -> Duration {
  var answers = "", times = "", total = 0s
  for tally in tallies {
    answers.add(" {tally.count}/{tally.checksum}")
    times.add((tally.time.float_seconds() * 1000.0 / F64(rounds)).to_fixed(1).pad_start(9))
    total += tally.time
  }

  Console.print("{name}:{answers}")
  io.print_error("{name.pad_end(40)}{times}")
  total
}
