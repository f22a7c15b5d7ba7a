import ./seals { Seal }

const element = Job { worn: [:element] }

fn suggested(job: Job) -> List<Part> { suggestions_for(job, Tariff {}).map(it => it.part) }

expect suggested(Job {}).is_empty()
expect suggested(Job { worn: Part.all }).is_empty()

test "with the element out, the pump costs 67.10 and not 134.51" {
  // Alone it takes 97 minutes, and 37.50 in parts.
  expect compare(element, [:pump], Tariff {}) == Comparison { now: 6710, later: 13451 }
}

test "two more repairs share their O-ring now, and their dismantling later" {
  // Now it's 41 minutes and 64.50. Later it's 112 minutes and 66.50.
  expect compare(element, [:pump, :fill_valve], Tariff {})
    == Comparison { now: 11620, later: 18361 }
}

test "the lowest percent comes first, and a panel or a pipe is never suggested" {
  expect suggested(element) == [
    :thermostat, :water_tap, :fill_valve, :vacuum_valve, :pump, :level_probe, :safety_valve,
    :steam_tap, :gauge, :pressurestat, :control_box,
  ]
}

test "at the same whole percent, the lower price now comes first" {
  // The tap is at 43.8 percent, and the valve, which is the earlier part, at 43.0.
  tied = suggestions_for(element, Tariff {})[1..3]
  expect tied.map(it => (it.part, it.price.percent(), it.price.now))
    == [(Part.water_tap, 43, 3568), (Part.fill_valve, 43, 5093)]
}

test "at the same percent and price, the earlier part comes first" {
  (job, tap) = (Job { worn: [:front_panel] }, Comparison { now: 2562, later: 8137 })
  expect suggestions_for(job, Tariff {})[..3] == [
    Suggestion { part: :shower_screen, price: Comparison { now: 1220, later: 4148 } },
    Suggestion { part: :steam_tap, price: tap },
    Suggestion { part: :water_tap, price: tap },
  ]
  expect estimate_for(job, Tariff {}).total == 30494
  expect closing_for(job, suggested(job)[..3], Tariff {}).saving == 10053
}

test "at the lowest rate, with every part free, a later visit still has a price to divide by" {
  var cheapest = Tariff { hourly_rate: 100, minimum_minutes: 0, vat_percent: 0 }
  for part in Part.all { cheapest.set_price(:spare(part), 0) }
  for seal in Seal.all { cheapest.set_price(:seal(seal), 0) }

  // The thermostat adds 2 minutes, and takes 29 alone.
  expect suggestions_for(element, cheapest).first()
    == Suggestion { part: :thermostat, price: Comparison { now: 4, later: 48 } }
}

test "a repair that shares only the final test isn't nearby" {
  expect suggested(Job { worn: [:shower_screen] }).is_empty()
}

test "a tray doesn't make the boiler's fittings cheap, since they'd add the draining" {
  expect suggested(Job { worn: [each(Part.cup_tray, :drip_tray)] }).is_empty()
}

test "a return visit is drained only if its own repairs call for it" {
  // The element's visit is drained, but the thermostat's takes 22 + 2 + 5 minutes, and pays for 30.
  expect compare(element, [:thermostat], Tariff {}) == Comparison { now: 1281, later: 3843 }

  // The pressurestat turns a test of 5 minutes into one of 20, and would need the 20 later too.
  expect compare(Job { worn: [:thermostat] }, [:pressurestat], Tariff {})
    == Comparison { now: 12554 - 3843, later: 10632 }
}

test "the minimum changes the order of the suggestions, but not which they are" (
  job: Job,
  tariff: Tariff,
) {
  parts = suggestions_for(job, tariff).map(it => it.part)
  without = suggestions_for(job, Tariff { ..tariff, minimum_minutes: 0 }).map(it => it.part)
  expect Set.of(parts) == Set.of(without)
}

test "a job that the minimum covers adds only its parts, which may be nothing" {
  var generous = Tariff { minimum_minutes: 240 }
  generous.set_price(:spare(:thermostat), 0)
  expect suggestions_for(element, generous).first()
    == Suggestion { part: :thermostat, price: Comparison { now: 0, later: 21960 } }
}

test "descaling becomes cheap once the boiler has to come out" {
  expect suggested(Job { ..element, is_element_seized: true }).first() == :boiler
}

test "adding a repair never lowers the total, or costs more than coming back" (
  job: Job,
  more: List<Part>,
  tariff: Tariff,
) {
  price = compare(job, more, tariff)
  expect 0 <= price.now <= price.later
}
