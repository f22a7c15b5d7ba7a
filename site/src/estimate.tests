import ./parts { Part }

const no_minimum = Tariff { minimum_minutes: 0 }

fn figures(worn: List<Part>, tariff: Tariff = no_minimum) -> List<Int> {
  estimate = estimate_for(Job { worn }, tariff)
  [estimate.minutes, estimate.labor, estimate.parts, estimate.vat, estimate.total]
}

test "a machine with nothing wrong costs nothing" (tariff: Tariff) {
  expect figures([], tariff: tariff) == [0, 0, 0, 0, 0]
}

test "the heating element, worked by hand" {
  // 20 for draining, 6 + 4 + 9 + 9 + 9 + 7 + 12 + 14 + 22 off and on, and 10 at the bench.
  // The element is 58.00, and the seals are 1.20 + 1.00 + 1.20 + 0.80 + 5.20.
  expect figures([:element]) == [122, 9150, 6740, 3496, 19386]
}

test "a pump beside the element adds only its own time, its spare and its O-ring" {
  expect figures([:element, :pump]) == [122 + 18 + 8, 11100, 6740 + 3400 + 150, 4706, 26096]
}

test "a job that leaves the water circuit closed pays 5 minutes for its test" {
  expect figures([:drip_tray]) == [2 + 5, 525, 4200, 1040, 5765]
  expect figures([:cup_tray]) == [6 + 5, 825, 3800, 1018, 5643]
  expect figures([:thermostat]) == [22 + 2 + 5, 2175, 900, 677, 3752]

  // The screen is 7.00, and spoils the portafilter gasket at 4.50.
  expect figures([:shower_screen]) == [8 + 4 + 5, 1275, 1150, 534, 2959]
}

test "a visit pays for one final test, whatever its repairs would each need alone" {
  expect figures([:drip_tray, :cup_tray])[0] == 2 + 6 + 5
  expect figures([:shower_screen, :vacuum_valve])[0] == 12 + 15 + 20
  expect figures([:vacuum_valve, :level_probe])[0] == 15 + 10 + 20
}

test "a short visit is charged for the minimum, once, however many repairs it has" {
  expect figures([:drip_tray], tariff: Tariff {}) == [30, 2250, 4200, 1419, 7869]
  expect figures([:drip_tray, :cup_tray], tariff: Tariff {}) == [30, 2250, 8000, 2255, 12505]
  expect figures([:element], tariff: Tariff {}) == figures([:element])
}

test "labor and VAT are rounded to the nearest cent" {
  // 17 minutes at 40.00 is 11.333, and 10% of 22.83 is 2.283.
  expect figures([:shower_screen], tariff: Tariff {
    ..no_minimum,
    hourly_rate: 4000,
    vat_percent: 10,
  }) == [17, 1133, 1150, 228, 2511]

  // At 50.00 it's 14.167, and 50% of 25.67 is 12.835.
  expect figures([:shower_screen], tariff: Tariff {
    ..no_minimum,
    hourly_rate: 5000,
    vat_percent: 50,
  }) == [17, 1417, 1150, 1284, 3851]
}

test "the order that parts are picked in, and any repeats, make no difference" (
  job: Job,
  tariff: Tariff,
) {
  muddled = Job { ..job, worn: job.worn.reversed() + job.worn }
  expect estimate_for(muddled, tariff) == estimate_for(job, tariff)
}
