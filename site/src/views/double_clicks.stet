// When a row is removed, the next one moves under the pointer. Stet drops a second click that falls
// on it, but only if the browser calls the two a double click, which goes by the system's settings.
// So a list that removes without a question asks here too.

pub const longest_gap = 500ms

// How far a hand may slip between the two clicks, in pixels.
const furthest_slip = 8.0

data Click { x: F64, y: F64, at_ms: F64 }

var first: Click? = none

// A key that presses a button has no click count, and is never part of a double click.
pub fn is_second(click: PointerEvent) -> Bool {
  if click.click_count == 0 { return false }
  if @first is some(it)
      and click.time_stamp - it.at_ms < F64(longest_gap.ms())
      and max((click.client_x - it.x).abs(), (click.client_y - it.y).abs()) <= furthest_slip {
    return true
  }

  @first = Click { x: click.client_x, y: click.client_y, at_ms: click.time_stamp }
  false
}
