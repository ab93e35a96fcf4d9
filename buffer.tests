import ./gapsearch { Searcher }

test "edits on both sides of the gap" {
  var buffer = GapBuffer("hello world".bytes)
  buffer.insert(5, ", big")
  expect buffer.before_gap() == "hello, big" and buffer.after_gap() == " world"
  buffer.overwrite(7, "old W")
  expect buffer.before_gap() == "hello, old" and buffer.after_gap() == " World"
  buffer.delete(0, 7)
  expect buffer.list() == "old World" and buffer.gap_position() == 0
}

test "there's no byte outside the buffer" {
  var buffer = GapBuffer([1, 2])
  buffer.insert(1, [3])
  expect buffer.get(each(Int.min_value(), -1, 3, Int.max_value())) is none
}

test "typing seldom grows the storage" {
  var buffer = GapBuffer(), growths = 0
  for at in 0..10_000 {
    capacity = buffer.storage.size
    buffer.insert(at, [1])
    if buffer.storage.size != capacity { growths += 1 }
  }

  expect growths < 40
}

test "a large buffer grows by little at first, and by more as the inserts go on" {
  var buffer = GapBuffer(List.filled(1_024_000, u8(0))), growths = 0
  buffer.insert(0, [1])
  expect buffer.gap_size() == 1000
  for _ in 0..10_000 {
    capacity = buffer.storage.size
    buffer.insert(buffer.gap_position(), [1; 100])
    if buffer.storage.size != capacity { growths += 1 }
  }

  expect growths < 15
}

test "a long move keeps every byte, whatever the gap's size" {
  bytes = List.filled_by(80_000, i => u8(i % 251))
  gap_size = each(0, 1, piece_size - 1, piece_size, 5000)
  var buffer = GapBuffer(bytes)
  buffer.delete(0, gap_size)
  for to in [70_001, 3, 3 + piece_size, buffer.size(), 0] {
    buffer.move_gap(to)
    expect buffer.list() == bytes[gap_size..]
  }
}

// A step's numbers are reduced to a position and a count that fit the buffer at that time.
type Step = move_gap(u16) | insert(u16, List<u8>) | delete(u16, u16) | overwrite(u16, List<u8>)

test "it behaves like a plain list" (start: List<u8>, steps: List<Step>) {
  var buffer = GapBuffer(start), model = copy start
  for step in steps {
    match step {
      :move_gap(place) => buffer.move_gap(Int(place) % (model.size + 1))
      :insert(place, bytes) => {
        at = Int(place) % (model.size + 1)
        buffer.insert(at, bytes)
        model.replace_range(at, at, bytes)
      }
      :delete(place, length) => {
        at = Int(place) % (model.size + 1)
        count = Int(length) % (model.size - at + 1)
        buffer.delete(at, count)
        model.remove_range(at, at + count)
      }
      :overwrite(place, bytes) => {
        at = Int(place) % (model.size + 1)
        fitting = bytes.first_items(model.size - at)
        buffer.overwrite(at, fitting)
        model[at..at + fitting.size].copy_from(fitting)
      }
    }

    expect buffer.list() == model and buffer.size() == model.size
  }

  for at in -1..=model.size { expect buffer.get(at) == model.get(at) }
}

test "replace all only grows the storage for a longer replacement" {
  var buffer = GapBuffer("ab".repeat(2000).bytes)
  (pattern, replacement) = each(("z", "longer"), ("", "longer"), ("ab", "XY"), ("ab", "Z"))
  _ = Searcher(pattern.bytes).replace_all(edit buffer, replacement)
  expect buffer.storage.size == 4000
}

test "a refused replace all leaves the storage alone" {
  var buffer = GapBuffer("ab".repeat(2000).bytes)
  expect Searcher("ab".bytes).try_replace_all(edit buffer, "XYZ", 5999).is_refused
  expect buffer.storage == "ab".repeat(2000).bytes
}
