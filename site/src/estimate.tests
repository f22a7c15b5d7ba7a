import ./parts { Part }

fn figures(worn: List<Part>, tariff: Tariff = Tariff {}) -> List<Int> {
  estimate = estimate_for(Job { worn }, tariff)
  [estimate.work.minutes, estimate.labor, estimate.parts, estimate.vat, estimate.total]
}

test "a machine with nothing wrong costs nothing" { expect figures([]) == [0, 0, 0, 0, 0] }

test "the heating element, worked by hand" {
  // 20 for the visit, 6 + 4 + 9 + 9 + 9 + 7 + 12 + 14 + 22 off and on, and 10 at the bench.
  // The element is 58.00, and the seals are 1.20 + 1.00 + 1.20 + 0.80 + 5.20.
  expect figures([:element]) == [122, 9150, 6740, 3496, 19386]
}

test "a pump beside the element adds only its own time, its spare and its O-ring" {
  expect figures([:element, :pump]) == [122 + 18 + 8, 11100, 6740 + 3400 + 150, 4706, 26096]
}

test "labor and VAT are rounded to the nearest cent" {
  // 32 minutes at 40.00 is 21.333, and 10% of 32.83 is 3.283.
  expect figures([:shower_screen], tariff: Tariff { hourly_rate: 4000, vat_percent: 10 })
    == [32, 2133, 1150, 328, 3611]

  // At 50.00 it's 26.667, and 50% of 38.17 is 19.085.
  expect figures([:shower_screen], tariff: Tariff { hourly_rate: 5000, vat_percent: 50 })
    == [32, 2667, 1150, 1909, 5726]
}

test "the order that parts are picked in, and any repeats, make no difference" (
  job: Job,
  tariff: Tariff,
) {
  muddled = Job { ..job, worn: job.worn.reversed() + job.worn }
  expect estimate_for(muddled, tariff) == estimate_for(job, tariff)
}
