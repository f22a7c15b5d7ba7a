// Works out everything that has to come off to get some parts out of the machine.
import ./parts { Part }

// For each part, that part and everything in its way, however deep.
const routes: List<List<Part>> = find_routes()

// A part's blockers are earlier in the table, so their routes are known by the time it's reached.
fn find_routes() -> List<List<Part>> {
  var found = List<List<Part>>()
  for target in Part.all {
    route = Part.all.filter(
      part => part == target or target.blockers.any(blocker => found[Int(blocker)].has(part))
    )
    found.push(route)
  }

  found
}

pub fn is_on_route(part: Part, target: Part) -> Bool { routes[Int(target)].has(part) }

proof fn routes_are_complete(part: Part, target: Part) {
  claim is_on_route(part, target)
    == (part == target
      or Part.all.any(other => is_on_route(other, target) and other.blockers.has(part)))
}

// The parts to remove, in the order that they come off. They go back on in reverse.
pub fn removals_for(wanted: [Part]) -> List<Part> {
  claim every part: Part {
    result.has(part) == wanted.any(target => is_on_route(part, target))
  }

  // A part comes off only because it's wanted, or is in the way of another that comes off.
  claim every part: Part {
    result.has(part) == (wanted.has(part) or result.any(other => other.blockers.has(part)))
  }

  // Nothing comes off twice, or before a part that's in its way.
  claim every later in 0..result.size {
    every earlier in 0..later {
      result[earlier] != result[later] and not result[earlier].blockers.has(result[later])
    }
  }

  removals = Part.all.filter(part => wanted.any(target => is_on_route(part, target)))

  prove every part: Part {
    removals.has(part) == (wanted.has(part) or removals.any(other => other.blockers.has(part)))
  } by {
    routes_join_up(part, wanted, removals)
  }

  removals
}

proof fn routes_join_up(part: Part, wanted: [Part], removals: [Part]) {
  require every other: Part {
    removals.has(other) == wanted.any(target => is_on_route(other, target))
  }

  claim removals.has(part) == (wanted.has(part) or removals.any(other => other.blockers.has(part)))

  prove every target in wanted {
    is_on_route(part, target)
      == (part == target
        or Part.all.any(other => is_on_route(other, target) and other.blockers.has(part)))
  } by {
    routes_are_complete(part, target)
  }
}
