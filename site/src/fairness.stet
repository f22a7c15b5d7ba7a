// Proves that the comparison on the customer's copy can't mislead: adding repairs never lowers the
// total, and doing them now never costs more than coming back for them.
import ./dismantling { is_on_route, removals_for }
import ./estimate { estimate_for }
import ./job { Job }
import ./parts { Part }
import ./repairs { repair_of }
import ./suggestions { closing_for, compare }
import ./tariff { Item, Tariff }
import ./work { FinalTest, Work, each_removal_once, each_repair_once, work_for }

pub proof fn now_is_never_dearer(job: Job, more: [Part], tariff: Tariff) {
  claim if compare(job, more, tariff) returns price { 0 <= price.now <= price.later }

  if compare(job, more, tariff) returns _ {
    both = job.adding(more)
    later = Job { worn: more }
    work_is_shared(both, job, later)

    // Each of the three visits is priced from its work alone, with a minimum of its own.
    total_follows_work(both, tariff)
    total_follows_work(job, tariff)
    total_follows_work(later, tariff)
    prices_follow_work(work_for(both), work_for(job), work_for(later), tariff)
  }
}

// The one saving on the copy is never a loss.
pub proof fn saving_is_never_negative(job: Job, offered: [Part], tariff: Tariff) {
  claim if closing_for(job, offered, tariff) returns closing { closing.saving >= 0 }

  now_is_never_dearer(job, offered, tariff)
}

// The removals, the repairs, the final test and the top-up in a list of work add up to the minutes
// that are charged.
pub proof fn listed_minutes_add_up(job: Job, tariff: Tariff) {
  spec estimate = estimate_for(job, tariff)
  claim estimate.top_up() >= 0
  claim estimate.minutes
    == estimate.work.removals.sum(part => part.minutes_off_and_on())
      + estimate.work.repairs.sum(part => Int(repair_of(part).minutes))
      + (if estimate.work.final_test is some(final_test) { Int(final_test.minutes) } else { 0 })
      + estimate.top_up()

  removals_add_up(job.wanted_out())
  filter_sum(Part.all, part => job.worn.has(part), part => Int(repair_of(part).minutes))
}

proof fn removals_add_up(wanted: [Part]) {
  claim removals_for(wanted).sum(part => part.minutes_off_and_on())
    == each_removal_once(removals_for(wanted))

  removals = removals_for(wanted)
  filter_same(
    Part.all,
    part => wanted.any(target => is_on_route(part, target)),
    part => removals.has(part),
  )
  prove removals == Part.all.filter(part => removals.has(part))
  filter_sum(Part.all, part => removals.has(part), part => part.minutes_off_and_on())
}

// Nobody pays for the minimum unseen. If a job has no line for it, neither its total nor the price
// of adding to it is any higher than with the minimum off.
pub proof fn minimum_is_never_hidden(job: Job, more: [Part], tariff: Tariff) {
  spec minimum_off = Tariff { ..tariff, minimum_minutes: 0 }
  claim if not job.worn.is_empty() and estimate_for(job, tariff).top_up() == 0 {
    estimate_for(job, tariff).total == estimate_for(job, minimum_off).total
      and estimate_for(job.adding(more), tariff).total
        == estimate_for(job.adding(more), minimum_off).total
  }

  work_is_shared(job.adding(more), job, Job { worn: more })
}

// The copy prices its offers together, but the mechanic adds them one at a time, in any order.
pub proof fn adding_in_turn_is_adding_together(
  job: Job,
  first: [Part],
  second: [Part],
  both: [Part],
) {
  require every part: Part { both.has(part) == (first.has(part) or second.has(part)) }
  claim job.adding(first).adding(second) == job.adding(both)

  halfway = job.adding(first)
  filter_same(
    Part.all,
    part => halfway.worn.has(part) or second.has(part),
    part => job.worn.has(part) or both.has(part),
  )
}

spec fn is_union(both: Job, first: Job, second: Job) -> Bool {
  both.is_element_seized == (first.is_element_seized or second.is_element_seized)
    and every part: Part {
      both.worn.has(part) == (first.worn.has(part) or second.worn.has(part))
    }
}

spec fn is_nothing(work: Work) -> Bool { work.minutes == 0 and work.items.is_empty() }

// Doing both takes all that the first does, and no more than the two visits, less the shorter kind
// of final test. If either has nothing to do, there's only one visit anyway.
spec fn is_shared(both: Work, first: Work, second: Work) -> Bool {
  saved = if is_nothing(first) or is_nothing(second) {
    0
  } else {
    Int(FinalTest.switched_on.minutes)
  }

  0 <= first.minutes <= both.minutes <= first.minutes + second.minutes - saved
    and first.items.all_distinct(item => item)
    and both.items.all_distinct(item => item)
    and every item: Item {
      both.items.has(item) == (first.items.has(item) or second.items.has(item))
    }
}

proof fn work_is_shared(both: Job, first: Job, second: Job) {
  require is_union(both, first, second)
  claim is_shared(work_for(both), work_for(first), work_for(second))

  // The joint job pays for a visit if the first does,
  if not first.worn.is_empty() { prove both.worn.has(first.worn[0]) }

  // or if the second does,
  if not second.worn.is_empty() { prove both.worn.has(second.worn[0]) }

  // and not otherwise.
  if not both.worn.is_empty() {
    prove first.worn.has(both.worn[0]) or second.worn.has(both.worn[0])
  }

  (joint_work, first_work, second_work) = (work_for(both), work_for(first), work_for(second))
  prove every part: Part {
    joint_work.removals.has(part)
      == (first_work.removals.has(part) or second_work.removals.has(part))
  } by {
    removal_is_shared(part, both, first, second)
  }

  prove every item: Item {
    joint_work.items.has(item) == (first_work.items.has(item) or second_work.items.has(item))
  } by {
    item_is_shared(item, both, first, second)
  }

  minutes_are_shared(both.worn, first.worn, second.worn)
  minutes_are_shared(joint_work.removals, first_work.removals, second_work.removals)
}

proof fn removal_is_shared(part: Part, both: Job, first: Job, second: Job) {
  require is_union(both, first, second)
  claim both.removals().has(part) == (first.removals().has(part) or second.removals().has(part))

  // The joint job wants out just what either one does.
  prove every target: Part {
    both.wants_out(target) == (first.wants_out(target) or second.wants_out(target))
  }

  // In each job, a part comes off just when it's on the route to one that's wanted out.
  removal_is_on_a_route(part, both)
  removal_is_on_a_route(part, first)
  removal_is_on_a_route(part, second)
}

proof fn removal_is_on_a_route(part: Part, job: Job) {
  claim job.removals().has(part)
    == any target: Part { job.wants_out(target) and is_on_route(part, target) }

  prove job.removals().has(part) == job.wanted_out().any(target => is_on_route(part, target))
}

proof fn item_is_shared(item: Item, both: Job, first: Job, second: Job) {
  require is_union(both, first, second)
  require every part: Part {
    work_for(both).removals.has(part)
      == (work_for(first).removals.has(part) or work_for(second).removals.has(part))
  }

  claim work_for(both).items.has(item)
    == (work_for(first).items.has(item) or work_for(second).items.has(item))

  match item {
    :spare(part) => prove both.worn.has(part) == (first.worn.has(part) or second.worn.has(part))
    :seal(seal) => prove work_for(both).items.has(:seal(seal)) == (work_for(first).items.has(:seal(seal)) or work_for(second).items.has(:seal(seal)))
  }
}

proof fn minutes_are_shared(both: [Part], first: [Part], second: [Part]) {
  require every part: Part { both.has(part) == (first.has(part) or second.has(part)) }
  claim 0
    <= each_removal_once(first)
    <= each_removal_once(both)
    <= each_removal_once(first) + each_removal_once(second)
  claim 0
    <= each_repair_once(first)
    <= each_repair_once(both)
    <= each_repair_once(first) + each_repair_once(second)
}

spec fn minutes_charged(work: Work, tariff: Tariff) -> Int {
  if is_nothing(work) { 0 } else { max(work.minutes, tariff.minimum_minutes) }
}

spec fn total_for(work: Work, tariff: Tariff) -> Int {
  net = (minutes_charged(work, tariff) * tariff.hourly_rate + 30) / 60
    + work.items.sum(item => tariff.price_of(item))
  net + (net * tariff.vat_percent + 50) / 100
}

proof fn total_follows_work(job: Job, tariff: Tariff) {
  claim estimate_for(job, tariff).total == total_for(work_for(job), tariff)

  prove is_nothing(work_for(job)) == job.worn.is_empty()
}

proof fn prices_follow_work(both: Work, first: Work, second: Work, tariff: Tariff) {
  require is_shared(both, first, second)
  claim total_for(first, tariff)
    <= total_for(both, tariff)
    <= total_for(first, tariff) + total_for(second, tariff)

  fewer_items_cost_less(first.items, both.items, tariff)
  fewer_items_cost_less(both.items, first.items + second.items, tariff)
}

proof fn fewer_items_cost_less(few: [Item], many: [Item], tariff: Tariff) {
  require few.all_distinct(item => item) and every item in few { many.has(item) }
  claim few.sum(item => tariff.price_of(item)) <= many.sum(item => tariff.price_of(item))

  if few.size > 0 and many.find(few[0]) is some(at) {
    fewer_items_cost_less(few.without(0), many.without(at), tariff)
  }
}
