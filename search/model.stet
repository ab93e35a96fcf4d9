// The words that the claims about searching are written in. None of this is ever run.

// The pattern lies within the text at this window, and its bytes in start..end agree with it.
pub spec fn agrees(text: [u8], window: Int, pattern: [u8], start: Int, end: Int) -> Bool {
  0 <= window
    and window + pattern.size <= text.size
    and 0 <= start
    and end <= pattern.size
    and every k in start..end { text[window + k] == pattern[k] }
}

// Two sequences have exactly this many bytes in common at their starts.
pub spec fn is_common_length(a: [u8], b: [u8], length: Int) -> Bool {
  0 <= length <= a.size
    and a.size == b.size
    and (every k in 0..length { a[k] == b[k] })
    and (length == a.size or a[length] != b[length])
}

// Each byte in start..end equals the one that's a period before it.
pub spec fn repeats(bytes: [u8], period: Int, start: Int, end: Int) -> Bool {
  0 < period <= start
    and end <= bytes.size
    and every i in start..end { bytes[i] == bytes[i - period] }
}

pub spec fn has_period(bytes: [u8], period: Int) -> Bool {
  repeats(bytes, period, period, bytes.size)
}
