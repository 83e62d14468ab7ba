// Chooses the word for a line that had no room.
import ./line_holds { Growth }
import ./memory
import ./protocol
import ./rejection { Rejection }

// `start` is what was kept of a line of `size` bytes, and `growth` is why the rest wasn't.
pub fn reason(start: [u8], size: Size, growth: Growth) -> Rejection {
  known_fault(start, size) else shortage(size, growth)
}

// A line that was kept whole is still told what's wrong with it, as is a PUT whose first words are.
fn known_fault(start: [u8], size: Size) -> Rejection? {
  _ = protocol.parse(start) catch rejection {
    is_about_first_words =
      start.starts_with("PUT ") and rejection is :bad_run | :bad_fields | :bad_hours
    if start.size == size or is_about_first_words { return rejection }
  }

  none
}

// `busy` tells a producer to send the line again, and `full` to drop a run first.
fn shortage(size: Size, growth: Growth) -> Rejection {
  // Other lines weren't to blame, even if room has come free while this one was being skipped.
  if growth is :too_large { return :full }

  // They did crowd it out, but perhaps before its size was known. It's only worth sending again if
  // all of it would fit without them, and the runs leave room to keep its piece.
  would_fit_alone = memory.needed_for_line(size) <= memory.room_under(:lines)
  if would_fit_alone and not memory.is_full() { :busy } else { :full }
}
