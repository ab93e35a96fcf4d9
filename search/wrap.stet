// A search that wraps has two parts. The first goes from `first_window` to the end of the text. The
// second goes back for the windows before that, in a text that's cut to end with the last of them.
//
// One limit covers both. The first part may only spend the share of the bytes from `first_window`
// on, which leaves the share of the earlier bytes for the second. That may not be enough, since the
// second part's last windows reach past `first_window`, into bytes whose share could be gone. So
// the first part also holds back a reserve, which makes up what the plain algorithm would lack.

part of two_way

// The least reserve that `can_afford_wrap` accepts.
inline fn reserve_to_wrap(first_window: Size, pattern_size: Size) -> Size {
  second_part_size = first_window + pattern_size - 1
  max(plain_reads_per_byte * second_part_size - reads_per_byte * first_window, 0)
}

// What the first part may not spend is enough for the plain algorithm to finish the second.
spec fn can_afford_wrap(first_window: Int, pattern_size: Int, reserve: Int) -> Bool {
  plain_reads_per_byte * (first_window + pattern_size - 1)
    <= reads_per_byte * first_window + reserve
}

// Begins the second part, if it has yet to, and says whether it did.
pub fn Search.wrap_around(edit self) -> Bool {
  claim never uses Tally.new
  proved require @is_valid() and @remaining() == []
  claim @is_valid() and @text_size() == (old self).text_size()
  claim @remaining() == (old self).after_wrap() and @after_wrap() == []
  claim result or @remaining() == []

  if not @will_wrap { return false }
  proof cut_off(@seen_text(), @seen_pattern(), 0, @first_window)
  @passed_before_wrap = @last_window() + 1 - @first_window
  @text.truncate(@plan.direction, @text.size() - @passed_before_wrap)
  if @plan.direction is :backward { @start += @passed_before_wrap }
  (@first_window, @will_wrap, @reserve) = (0, false, 0)
  (@window, @known, @is_in_run, @next_leap, @sifted) = (0, 0, false, 0, Sifted {})
  true
}
