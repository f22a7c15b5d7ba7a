// Tells a click that picks a part from a double click or tap, which only zooms.
//
// The first half of a double one looks like any pick, so the second half takes it back. That half
// may land anywhere, since a finger slips, and tags and rings come and go with the job.
import extra/gestures
import ../job { Job }
import ../parts { Part }
import ../shop

// The zoomable frame goes by these too, so the two agree on what zooms.
var pointers = gestures.Pointers.new()
var taps = gestures.Taps.new()
var is_zooming = false

// The part that the last press picked, if it picked one, and the job as it was before.
var last_pick: (Part, Job)? = none

pub fn press(event: PointerEvent) {
  if event.button == 0 { @pointers.press(event) }
}

pub fn cancel(event: PointerEvent) { @pointers.cancel(event) }

// This comes before the part under the pointer hears its click.
pub fn lift(event: PointerEvent) {
  // A handler for moves would capture the pointer, and take the clicks away from the parts.
  _ = @pointers.move(event)
  @is_zooming = @pointers.lift(event) and @taps.is_double(event)
  if @is_zooming { take_back() } else { @last_pick = none }
}

pub fn click(part: Part, event: PointerEvent) {
  // A screen reader's click has no press before it, and a count of 0.
  if @is_zooming and event.click_count > 0 { return }

  // A mouse's double click can be too slow to zoom, and still isn't meant as two picks.
  if event.click_count == 2 {
    take_back()
  } else {
    @last_pick = (part, shop.agreed_job)
    shop.toggle(part)
  }
}

fn take_back() {
  if @last_pick.take() is some((part, before)) { shop.undo_toggle(part, before) }
}
