// Finds the other repairs that have become cheap, and compares doing them now with coming back.
import ./estimate { estimate_for }
import ./job { Job }
import ./parts { Part }
import ./repairs { repair_of }
import ./tariff { Tariff }
import ./work { work_for }

// What some more repairs would cost with this job, and on a visit of their own. Both include VAT.
pub data Comparison { now: Int, later: Int }

pub fn Comparison.saving(self) -> Int {
  claim @now + result == @later

  @later - @now
}

// The price now as a whole percent of the price later, rounded down.
pub fn Comparison.percent(self) -> Int {
  require @later > 0
  claim result * @later <= 100 * @now < (result + 1) * @later

  (100 * @now).floor_div(@later)
}

// Both prices come from whole estimates, so they take in every shared seal and every rounded cent.
pub fn compare(job: Job, more: [Part], tariff: Tariff) -> Comparison {
  claim never panics
  claim estimate_for(job, tariff).total + result.now == estimate_for(job.adding(more), tariff).total
  claim result.later == estimate_for(Job { worn: more }, tariff).total

  Comparison {
    now: estimate_for(job.adding(more), tariff).total - estimate_for(job, tariff).total,
    later: estimate_for(Job { worn: more }, tariff).total,
  }
}

// How the customer's copy ends: the price of everything now, that of two visits, and the saving.
pub data Closing { all_now: Int, two_visits: Int, saving: Int }

pub fn closing_for(job: Job, offered: [Part], tariff: Tariff) -> Closing {
  claim never panics
  claim result.all_now == estimate_for(job.adding(offered), tariff).total
  claim result.two_visits
    == estimate_for(job, tariff).total + estimate_for(Job { worn: offered }, tariff).total
  claim result.saving == result.two_visits - result.all_now

  total = estimate_for(job, tariff).total
  together = compare(job, offered, tariff)
  Closing {
    all_now: total + together.now,
    two_visits: total + together.later,
    saving: together.saving(),
  }
}

pub data Suggestion { key part: Part, price: Comparison }

// The lowest percent comes first, then the lower price now, and then the earlier part.
spec fn comes_before(first: Suggestion, second: Suggestion) -> Bool {
  if first.price.later <= 0 or second.price.later <= 0 { return false }

  first_percent = (100 * first.price.now).floor_div(first.price.later)
  second_percent = (100 * second.price.now).floor_div(second.price.later)
  if first_percent != second_percent { return first_percent < second_percent }
  if first.price.now != second.price.now { return first.price.now < second.price.now }
  Int(first.part) < Int(second.part)
}

pub spec fn is_best_first(suggestions: [Suggestion]) -> Bool {
  every later in 0..suggestions.size {
    every earlier in 0..later { comes_before(suggestions[earlier], suggestions[later]) }
  }
}

pub fn suggestions_for(job: Job, tariff: Tariff) -> List<Suggestion> {
  claim never panics

  // The price shown is exactly what the total rises by when that part is clicked.
  claim every suggestion in result {
    estimate_for(job.toggling(suggestion.part), tariff).total
      == estimate_for(job, tariff).total + suggestion.price.now
  }

  // Its Add button makes the same job as that click.
  claim every suggestion in result {
    job.adding([suggestion.part]) == job.toggling(suggestion.part)
  }

  // The price later is what this page would quote for that repair alone.
  claim every suggestion in result {
    suggestion.price.later == estimate_for(Job { worn: [suggestion.part] }, tariff).total
  }

  claim every suggestion in result { suggestion.price.later > 0 }
  claim every suggestion in result { not job.worn.has(suggestion.part) }

  // An empty list would meet all of those, so these say what's in it.
  claim every suggestion in result { cheap_parts(job).has(suggestion.part) }
  claim every part in cheap_parts(job) { result.any(suggestion => suggestion.part == part) }
  claim result.all_distinct(suggestion => suggestion.part)
  claim is_best_first(result)

  best_first(priced(cheap_parts(job), job, tariff))
}

// This is much quicker to prove of any list than of the cheap parts.
fn priced(parts: [Part], job: Job, tariff: Tariff) -> List<Suggestion> {
  proved require every part in parts { not job.worn.has(part) }
  claim never panics
  claim every suggestion in result {
    estimate_for(job.toggling(suggestion.part), tariff).total
        == estimate_for(job, tariff).total + suggestion.price.now
      and suggestion.price.later == estimate_for(Job { worn: [suggestion.part] }, tariff).total
  }

  parts.map(part => suggestion_for(part, job, tariff))
}

fn suggestion_for(part: Part, job: Job, tariff: Tariff) -> Suggestion {
  proved require not job.worn.has(part)
  claim never panics
  claim result.part == part
  claim estimate_for(job.toggling(part), tariff).total
    == estimate_for(job, tariff).total + result.price.now
  claim result.price.later == estimate_for(Job { worn: [part] }, tariff).total

  Suggestion { part, price: compare(job, [part], tariff) }
}

fn cheap_parts(job: Job) -> List<Part> {
  claim every part: Part {
    result.has(part) == (not job.worn.has(part) and has_become_cheap(part, job))
  }

  claim result.all_distinct(part => part)

  proof filtering_repeats_none(
    Part.all,
    part => not job.worn.has(part) and has_become_cheap(part, job),
  )
  Part.all.filter(part => not job.worn.has(part) and has_become_cheap(part, job))
}

// This is much quicker to prove of any list than of the machine's own.
proof fn filtering_repeats_none(parts: [Part], is_kept: fn(Part) -> Bool) {
  require parts.all_distinct(part => part)
  claim parts.filter(is_kept).all_distinct(part => part)
}

fn best_first(suggestions: [Suggestion]) -> List<Suggestion> {
  proved require suggestions.all_distinct(suggestion => suggestion.part)
  proved require every suggestion in suggestions { suggestion.price.later > 0 }
  claim result.all_distinct(suggestion => suggestion.part)
  claim every suggestion: Suggestion { result.has(suggestion) == suggestions.has(suggestion) }
  claim is_best_first(result)

  suggestions.sorted_by(it => (it.price.percent(), it.price.now, Int(it.part)))
}

// A repair is worth suggesting if its part wears out, it shares some dismantling with the job, and
// the job already pays for at least half of its labor.
fn has_become_cheap(part: Part, job: Job) -> Bool {
  spec on_its_own = work_for(Job { worn: [part] })
  spec covered = work_for(job).minutes + on_its_own.minutes - work_for(job.adding([part])).minutes
  claim result
    == (repair_of(part).symptom is not none
      and work_for(job).removals.any(removal => on_its_own.removals.has(removal))
      and 2 * covered >= on_its_own.minutes)

  if repair_of(part).symptom is none { return false }

  current = work_for(job)
  alone = work_for(Job { worn: [part] })
  extra_minutes = work_for(job.adding([part])).minutes - current.minutes
  alone.removals.any(removal => current.removals.has(removal))
    and 2 * extra_minutes <= alone.minutes
}
