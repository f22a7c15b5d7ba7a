// Each repair, worked out by hand as if it were the only one. The claims hold of whatever the
// machine's tables say, so it's these figures that notice a slip in the tables.
import ./estimate { estimate_for }
import ./job { Job }
import ./tariff { Tariff }

// Panels and pipes that come off together.
const left = "cup_tray left_panel"
const right = "cup_tray right_panel"
const sides = "cup_tray left_panel right_panel"
const back = "cup_tray tank left_panel right_panel back_panel"
const group = "{sides} drip_tray shower_screen group_pipes"
const element = "{back} thermostat water_pipe feed_pipe"
const fittings = "safety_valve vacuum_valve level_probe pressurestat element"

// All else that comes off for a repair.
table also_removed(part: Part) -> Text {
  :cup_tray      => ""
  :drip_tray     => ""
  :tank          => "cup_tray"
  :left_panel    => "cup_tray"
  :right_panel   => "cup_tray"
  :back_panel    => "{sides} tank"
  :shower_screen => "drip_tray"
  :safety_valve  => "cup_tray"
  :vacuum_valve  => "cup_tray"
  :level_probe   => "cup_tray"
  :gauge         => left
  :thermostat    => right
  :pressurestat  => right
  :control_box   => back
  :steam_pipe    => left
  :water_pipe    => right
  :group_pipes   => sides
  :feed_pipe     => back
  :fill_valve    => "{back} feed_pipe"
  :pump          => "{back} feed_pipe"
  :steam_tap     => "{left} steam_pipe"
  :water_tap     => "{right} water_pipe"
  :group_head    => group
  :front_panel   => "{group} group_head gauge steam_pipe steam_tap water_pipe water_tap"
  :boiler        => "{element} {fittings} steam_pipe group_pipes"
  :element       => element
}

// The minutes to remove and refit, the minutes at the bench, the spare's cents and the seals'
// cents.
table figures(part: Part) -> (Int, Int, Int, Int) {
  :cup_tray      => (6, 0, 3800, 0)
  :drip_tray     => (2, 0, 4200, 0)
  :tank          => (10, 0, 2400, 0)
  :left_panel    => (15, 0, 6500, 0)
  :right_panel   => (15, 0, 6500, 0)
  :back_panel    => (37, 0, 5500, 0)
  :shower_screen => (8, 4, 700, 450)
  :safety_valve  => (15, 3, 1800, 110)
  :vacuum_valve  => (13, 2, 1100, 90)
  :level_probe   => (13, 3, 1400, 240)
  :gauge         => (26, 4, 3200, 130)
  :thermostat    => (22, 2, 900, 0)
  :pressurestat  => (29, 10, 4200, 90)
  :control_box   => (51, 5, 8900, 0)
  :steam_pipe    => (27, 5, 1900, 220)
  :water_pipe    => (27, 5, 1900, 220)
  :group_pipes   => (44, 10, 4400, 520)
  :feed_pipe     => (51, 5, 1700, 200)
  :fill_valve    => (63, 3, 2900, 350)
  :pump          => (69, 8, 3400, 350)
  :steam_tap     => (38, 12, 1200, 220)
  :water_tap     => (38, 12, 1200, 220)
  :group_head    => (76, 35, 3600, 1350)
  :front_panel   => (151, 10, 9500, 1920)
  :boiler        => (203, 45, 1500, 2340)
  :element       => (92, 10, 5800, 940)
}

test "each repair takes off just the parts that it should" {
  part = each(Part.all)
  removed = Job { worn: [part] }.removals().map(removal => "{removal.name}")
  expected = "{also_removed(part)} {part.name}".trim().split(' ').list().map(name => "{name}")
  expect removed.sorted() == expected.sorted()
}

// The repairs that leave the water circuit closed.
const dry: [Part] = [
  :cup_tray, :drip_tray, :tank, :left_panel, :right_panel, :back_panel, :shower_screen, :thermostat,
  :control_box,
]

test "each repair has its own time and price" {
  part = each(Part.all)
  (dismantling, bench, spare, seals) = figures(part)
  estimate = estimate_for(Job { worn: [part] }, Tariff {})
  expect repair_of(part).minutes == bench and repair_of(part).cents == spare
  final_test = if dry.has(part) { 5 } else { 20 }
  expect estimate.work.minutes == dismantling + bench + final_test
  expect estimate.parts == spare + seals
}

test "all but the trays, the tank, the panels and the pipes wear with age" {
  expect Part.all.filter(part => repair_of(part).symptom is none) == [
    :cup_tray, :drip_tray, :tank, :left_panel, :right_panel, :back_panel, :steam_pipe, :water_pipe,
    :group_pipes, :feed_pipe, :front_panel,
  ]
}
