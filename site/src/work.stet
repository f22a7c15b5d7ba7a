// Turns a job into the minutes and the parts that it takes.
import ./job { Job }
import ./parts { Part }
import ./repairs { repair_of }
import ./seals { Seal, seals_for }
import ./tariff { Item }

// Each visit ends with one of these. The machine is only drained if its water circuit is opened.
pub table FinalTest | label: Str               | minutes: u8 {
  drained           | "Drain, refill and test" | 20
  switched_on       | "Switch on and test"     | 5
}

pub data Work {
  repairs: List<Part>,
  removals: List<Part>,
  items: List<Item>,
  final_test: FinalTest?,
  minutes: Int,
}

// These two go through the machine part by part, so they can't count anything twice.
pub spec fn each_removal_once(removals: [Part]) -> Int {
  Part.all.sum(part => if removals.has(part) { Int(part.off) + part.on } else { 0 })
}

pub spec fn each_repair_once(worn: [Part]) -> Int {
  Part.all.sum(part => if worn.has(part) { Int(repair_of(part).minutes) } else { 0 })
}

// The portafilter gasket is the only seal that's outside the water circuit.
pub spec fn opens_water_circuit(items: [Item]) -> Bool {
  any seal: Seal { seal != :group_gasket and items.has(:seal(seal)) }
}

spec fn is_dry(part: Part) -> Bool {
  match part {
    :cup_tray | :drip_tray | :tank | :left_panel | :right_panel | :back_panel => true
    :shower_screen | :thermostat | :control_box => true
    else => false
  }
}

pub fn work_for(job: Job) -> Work {
  // What comes off is what the job wants out and what's in the way, and nothing else.
  claim every part: Part {
    result.removals.has(part)
      == (job.wants_out(part) or result.removals.any(other => other.blockers.has(part)))
  }

  // The screens list these as they are, so none may be there twice or before one that's in its way.
  claim every later in 0..result.removals.size {
    every earlier in 0..later {
      result.removals[earlier] != result.removals[later]
        and not result.removals[earlier].blockers.has(result.removals[later])
    }
  }

  claim result.repairs.all_distinct(part => part)
  claim every part: Part { result.repairs.has(part) == job.worn.has(part) }
  claim result.minutes
    == each_removal_once(result.removals)
      + each_repair_once(job.worn)
      + (if result.final_test is some(final_test) { Int(final_test.minutes) } else { 0 })

  // A visit has one final test, and pays for draining just when it opens the water circuit.
  claim (result.final_test is none) == job.worn.is_empty()
  claim (result.final_test == FinalTest.drained) == opens_water_circuit(result.items)

  // Nobody pays for draining when only these come off, since no water is behind any of them.
  // They're named here so that the table of seals is checked too.
  claim (result.final_test == FinalTest.drained) == result.removals.any(part => not is_dry(part))

  // The parts list has each disturbed seal and each worn part's spare, once, and nothing else.
  claim every seal: Seal {
    result.items.has(:seal(seal)) == result.removals.any(part => seal.disturbed_by.has(part))
  }

  claim every part: Part { result.items.has(:spare(part)) == job.worn.has(part) }
  claim result.items.all_distinct(item => item)

  // A machine with nothing wrong is charged for nothing.
  claim if job.worn.is_empty() { result.minutes == 0 and result.items.is_empty() }

  // These loose limits are only here to show that pricing the work can't overflow.
  claim 0 <= result.minutes <= 100_000 and result.items.size <= 1000

  repairs = in_working_order(job.worn)
  removals = job.removals()
  seals = seals_for(removals)
  final_test = if job.worn.is_empty() { none } else { some(final_test_after(seals)) }
  minutes = dismantling_minutes(removals) + bench_minutes(job.worn) + (final_test?.minutes else 0)
  Work { repairs, removals, items: parts_list(repairs, seals), final_test, minutes }
}

fn final_test_after(spoiled: [Seal]) -> FinalTest {
  if spoiled.any(seal => seal != :group_gasket) { :drained } else { :switched_on }
}

fn in_working_order(parts: [Part]) -> List<Part> {
  claim every part: Part { result.has(part) == parts.has(part) }
  claim result.all_distinct(part => part)

  Part.all.filter(part => parts.has(part))
}

fn dismantling_minutes(removals: [Part]) -> Int {
  claim result == each_removal_once(removals)

  proof filter_sum(Part.all, part => removals.has(part), part => part.minutes_off_and_on())
  in_working_order(removals).sum(part => part.minutes_off_and_on())
}

fn bench_minutes(worn: [Part]) -> Int {
  claim result == each_repair_once(worn)

  proof filter_sum(Part.all, part => worn.has(part), part => Int(repair_of(part).minutes))
  in_working_order(worn).sum(part => Int(repair_of(part).minutes))
}

fn parts_list(repairs: [Part], seals: [Seal]) -> List<Item> {
  proved require repairs.all_distinct(part => part) and seals.all_distinct(seal => seal)
  claim every part: Part { result.has(:spare(part)) == repairs.has(part) }
  claim every seal: Seal { result.has(:seal(seal)) == seals.has(seal) }
  claim result.all_distinct(item => item)

  repairs.map(part => Item.spare(part)) + seals.map(seal => Item.seal(seal))
}
