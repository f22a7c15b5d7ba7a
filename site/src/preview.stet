// What a click on the part under the pointer, or under the keyboard's focus, would do.
import ./parts { Part }
import ./shop

pub var part: Part? = none

// All that would come off if that part were added to the job.
pub live removals: List<Part> = if shop.is_draft and @part is some(part) {
  shop.agreed_job.adding([part]).removals()
} else {
  []
}

pub fn start(pointed: Part) { @part = pointed }

// The focus can leave one part while the pointer is already on another.
pub fn end(left: Part) {
  if @part == left { @part = none }
}

pub fn clear() { @part = none }
