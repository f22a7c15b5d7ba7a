// What's wrong with one machine, and the work that it takes to put right.
import json { Json }
import ./dismantling { removals_for }
import ./parts { Part }
import ./repairs { stripped_from }

pub data Job {
  worn: List<Part> = [],
  // A seized element can only be undone in a vise, so the boiler has to come out with it.
  is_element_seized: Bool = false,
} where worn.has(:element) or not is_element_seized

pub Job is Json

pub fn Job.adding(self, parts: [Part]) -> Job {
  Job { ..self, worn: Part.all.filter(part => @worn.has(part) or parts.has(part)) }
}

pub fn Job.dropping(self, part: Part) -> Job {
  Job {
    worn: @worn.filter(other => other != part),
    is_element_seized: @is_element_seized and part != :element,
  }
}

// What a click on a part does.
pub fn Job.toggling(self, part: Part) -> Job {
  claim every other: Part {
    result.worn.has(other) == (@worn.has(other) != (other == part))
  }

  if @worn.has(part) { @dropping(part) } else { @adding([part]) }
}

// An element can only be found seized by someone who is replacing it.
pub fn Job.with_element_seized(self, is_seized: Bool) -> Job {
  Job { worn: copy @worn, is_element_seized: is_seized and @worn.has(:element) }
}

// Whether a part has to come out for its own sake, and not just because it's in the way.
pub fn Job.wants_out(self, part: Part) -> Bool {
  // No repair is ever quoted without the time to get its part out.
  claim if @worn.has(part) { result }

  @worn.any(worn => worn == part or stripped_from(worn).has(part))
    or (part == :boiler and @is_element_seized)
}

pub fn Job.wanted_out(self) -> List<Part> {
  claim every part: Part { result.has(part) == @wants_out(part) }

  Part.all.filter(part => @wants_out(part))
}

pub fn Job.removals(self) -> List<Part> {
  claim every part: Part {
    result.has(part) == (@wants_out(part) or result.any(other => other.blockers.has(part)))
  }

  removals_for(@wanted_out())
}

// The repairs that would each need a part off, even if they were done alone.
pub fn Job.repairs_needing(self, part: Part) -> List<Part> {
  @worn.filter(
    repair => Job { worn: [repair] }.with_element_seized(@is_element_seized).removals().has(part)
  )
}
