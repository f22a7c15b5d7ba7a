const element = Job { worn: [:element] }

fn suggested(job: Job) -> List<Part> { suggestions_for(job, Tariff {}).map(it => it.part) }

expect suggested(Job {}).is_empty()
expect suggested(Job { worn: Part.all }).is_empty()

test "with the element out, the pump costs 67.10 and not 134.51" {
  // Alone it takes 97 minutes, and 37.50 in parts.
  expect compare(element, [:pump], Tariff {}) == Comparison { now: 6710, later: 13451 }
}

test "two more repairs share their O-ring now, and their dismantling later" {
  // Now it's 41 minutes and 64.50. Later it's 112 minutes and 66.50.
  expect compare(element, [:pump, :fill_valve], Tariff {})
    == Comparison { now: 11620, later: 18361 }
}

test "the biggest saving comes first, and a panel or a pipe is never suggested" {
  expect suggested(element) == [
    :fill_valve, :pump, :control_box, :water_tap, :thermostat, :gauge, :pressurestat, :steam_tap,
    :safety_valve, :vacuum_valve, :level_probe,
  ]
}

test "a repair that shares only the final test isn't nearby" {
  expect suggested(Job { worn: [:shower_screen] }).is_empty()
}

test "descaling becomes cheap once the boiler has to come out" {
  expect suggested(Job { ..element, is_element_seized: true }).first() == :boiler
}

test "adding a repair never lowers the total, or costs more than coming back" (
  job: Job,
  more: List<Part>,
  tariff: Tariff,
) {
  price = compare(job, more, tariff)
  expect 0 <= price.now <= price.later
}
