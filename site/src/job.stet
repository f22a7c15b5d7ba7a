// What's wrong with one machine, and the work that it takes to put right.
import json { Json }
import ./dismantling { removals_for }
import ./parts { Part }
import ./repairs { stripped_from }

pub data Job {
  worn: List<Part> = [],
  // A seized element can only be undone in a vise, so the boiler has to come out with it.
  is_element_seized: Bool = false,
} where worn.has(:element) or not is_element_seized

pub Job is Json

pub fn Job.adding(self, parts: [Part]) -> Job {
  claim every part: Part {
    result.worn.has(part) == (@worn.has(part) or parts.has(part))
  }

  claim result.worn.all_distinct(part => part)
  claim result.is_element_seized == @is_element_seized

  Job { ..self, worn: Part.all.filter(part => @worn.has(part) or parts.has(part)) }
}

pub fn Job.dropping(self, part: Part) -> Job {
  claim never panics
  claim every other: Part {
    result.worn.has(other) == (@worn.has(other) and other != part)
  }

  claim result.is_element_seized == (@is_element_seized and result.worn.has(:element))

  Job {
    worn: @worn.filter(other => other != part),
    is_element_seized: @is_element_seized and part != :element,
  }
}

// What a click on a part does.
pub fn Job.toggling(self, part: Part) -> Job {
  claim never panics
  claim every other: Part {
    result.worn.has(other) == (@worn.has(other) != (other == part))
  }

  claim result.is_element_seized == (@is_element_seized and part != :element)

  if @worn.has(part) { @dropping(part) } else { @adding([part]) }
}

// An element can only be found seized by someone who is replacing it.
pub fn Job.with_element_seized(self, is_seized: Bool) -> Job {
  claim never panics
  claim result.worn == @worn
  claim if @worn.has(:element) { result.is_element_seized == is_seized }

  Job { worn: copy @worn, is_element_seized: is_seized and @worn.has(:element) }
}

// Whether a part has to come out for its own sake, and not just because it's in the way.
pub fn Job.wants_out(self, part: Part) -> Bool {
  // No repair is ever quoted without the time to get its part out.
  claim if @worn.has(part) { result }

  // A sound part is wanted out for two reasons only: it's the boiler of a seized element, or it's
  // screwed into a boiler that's to be descaled. They're named here so that `stripped_from` is
  // checked too.
  claim if not @worn.has(part) {
    result == match part {
      :boiler => @is_element_seized
      :safety_valve | :vacuum_valve | :level_probe | :element => @worn.has(:boiler)
      else => false
    }
  }

  @worn.any(worn => worn == part or stripped_from(worn).has(part))
    or (part == :boiler and @is_element_seized)
}

pub fn Job.wanted_out(self) -> List<Part> {
  claim every part: Part { result.has(part) == @wants_out(part) }

  Part.all.filter(part => @wants_out(part))
}

pub fn Job.removals(self) -> List<Part> {
  claim every part: Part {
    result.has(part) == (@wants_out(part) or result.any(other => other.blockers.has(part)))
  }

  // Nobody pays to have a machine opened when nothing's wrong with it.
  claim result.is_empty() == @worn.is_empty()

  // The boiler is the longest job of all, and is never taken out just to reach something else.
  claim result.has(:boiler) == (@worn.has(:boiler) or @is_element_seized)

  removals_for(@wanted_out())
}

// The repairs that would each need a part off, even if they were done alone.
pub fn Job.repairs_needing(self, part: Part) -> List<Part> {
  @worn.filter(
    repair => Job { worn: [repair] }.with_element_seized(@is_element_seized).removals().has(part)
  )
}
