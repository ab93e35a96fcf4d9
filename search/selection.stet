// The part of a buffer that a search or a replace is kept to.

// The positions from `start` up to `end`, which is excluded. A search accepts any two numbers.
pub data Selection { start: Int, end: Int }

pub fn Selection.new(start: Int, end: Int) -> Selection { Selection { start, end } }

// The bytes of a buffer that a selection covers.
pub data Scope {
  start: Size,
  end: Size,

  // The selection is reversed, or misses the buffer. Unlike one that's merely empty, it hasn't even
  // a position for an empty pattern.
  is_void: Bool = false,
} where start <= end

// With no selection, it's the whole buffer.
pub inline fn Scope.new(selection: Selection?, buffer_size: Size) -> Scope {
  given = selection else return Scope { start: 0, end: buffer_size }
  (start, end) = (max(given.start, 0), min(given.end, buffer_size))
  if start <= end { Scope { start, end } } else { Scope { start: 0, end: 0, is_void: true } }
}

pub inline fn Scope.size(self) -> Size { @end - @start }

// The number of positions where a pattern fits in its bytes.
pub inline fn Scope.place_count(self, pattern_size: Size) -> Int {
  max(@size() - pattern_size + 1, 0)
}

// How many of those places a forward search passes over, as too early for a match to start.
pub inline fn Scope.passed_forward(self, from: Int, pattern_size: Size) -> Int {
  count = @place_count(pattern_size)
  if @is_void { count } else { from.clamp(@start, @start + count) - @start }
}

// How many a backward search passes over, as too late.
pub inline fn Scope.passed_backward(self, before: Int, pattern_size: Size) -> Int {
  count = @place_count(pattern_size)
  if @is_void { count } else { @start + count - before.clamp(@start, @start + count) }
}
