// Times a pass in each direction over a hundred megabytes of each kind of hostile contents, with
// the gap in the middle. It exits with 1 if a pass miscounts the matches or examines too much.

import gapsearch { Matches, Searcher }
import random
import ./contents { cycle, fibonacci_word, random_bits, with_gap, zeros }

const size = 100_000_000
const max_examined = 5 * size

// `expected` is the number of matches. Where it's left out, a plain search works it out.
data Case { name: Text, pattern: List<u8>, expected: Int? = none }

fn main() -> u8 {
  var rng = random.new(1)
  Console.print(
    "{"".pad_end(46)}{"matches".pad_start(11)}   time and reads a byte, forwards and back"
  )

  passed = [
    run("zeros", zeros(size), [
      Case { name: "one zero", pattern: zeros(1), expected: size },
      Case { name: "4,096 zeros", pattern: zeros(4096), expected: size - 4095 },
      Case { name: "zeros, then a one", pattern: zeros(4095) + [1], expected: 0 },
      Case {
        name: "a one amid a million zeros",
        pattern: zeros(500_000) + [1] + zeros(500_000),
        expected: 0,
      },
    ]),
    run("broken runs", cycle(zeros(999) + [1], size), [
      Case { name: "a run that's one too long", pattern: zeros(1000), expected: 0 },
      Case { name: "a whole run", pattern: zeros(999), expected: size / 1000 },
    ]),
    run("abab", cycle("ab", size), [
      Case { name: "aba", pattern: "aba".bytes, expected: size / 2 - 1 },
      Case { name: "a flaw at the end", pattern: "{"ab".repeat(500)}aa".bytes, expected: 0 },
      Case {
        name: "a flaw in the middle",
        pattern: "{"ab".repeat(250)}{"ba".repeat(250)}".bytes,
        expected: 0,
      },
    ]),
    run("Fibonacci word", fibonacci_word(size), [
      Case { name: "its first 20 bytes", pattern: fibonacci_word(20) },
      Case { name: "its first 1,000 bytes", pattern: fibonacci_word(1000) },
    ]),
    run("random bits", random_bits(edit rng, size), [
      Case { name: "3 bits", pattern: [0, 1, 1] },
      Case { name: "32 bits", pattern: random_bits(edit rng, 32) },
    ]),
    run("random bytes", rng.bytes(size), [
      Case { name: "2 bytes", pattern: [0x55, 0xaa] },
      Case { name: "16 bytes", pattern: rng.bytes(16) },
      Case { name: "256 bytes", pattern: rng.bytes(256) },
    ]),
  ]

  if passed.has(false) { 1 } else { 0 }
}

fn run(contents: Str, take text: List<u8>, cases: [Case]) -> Bool {
  counts = cases.map(case => case.expected else plain_count(text, case.pattern))
  buffer = with_gap(text, size / 2)
  var passed = true
  for index, case in cases {
    searcher = Searcher(case.pattern)
    forward = timed_pass(searcher.matches(buffer))
    backward = timed_pass(searcher.matches_backward(buffer))
    is_right =
      [forward, backward].all(pass => pass.count == counts[index] and pass.examined <= max_examined)
    label = "{contents}: {case.name}".pad_end(46) + forward.count.with_commas().pad_start(11)
    Console.print(
      "{label} {forward.summary()} {backward.summary()}{if is_right { "" } else { "  WRONG" }}"
    )
    passed = passed and is_right
  }

  passed
}

data Pass { count: Int, examined: Int, time: Duration }

fn timed_pass(take matches: Matches) -> Pass {
  start = Clock.monotonic()
  var count = 0
  while matches.next() is not none { count += 1 }
  Pass { count, examined: matches.examined(), time: Clock.monotonic() - start }
}

fn Pass.summary(self) -> Text {
  "{@time.ms()} ms".pad_start(9) + (F64(@examined) / F64(size)).to_fixed(2).pad_start(6)
}

fn plain_count(text: [u8], pattern: [u8]) -> Int {
  var count = 0
  for at in 0..=text.size - pattern.size { count += Int(text[at..at + pattern.size] == pattern) }
  count
}
