const element = Job { worn: [:element] }
const seized = Job { ..element, is_element_seized: true }

test "the element is behind panels and pipes, but the boiler stays in" {
  expect element.removals() == [
    :cup_tray, :tank, :left_panel, :right_panel, :back_panel, :thermostat, :water_pipe, :feed_pipe,
    :element,
  ]
}

test "a seized element brings the boiler out too" {
  more = seized.removals().filter(part => not element.removals().has(part))
  expect more == [:pressurestat, :steam_pipe, :group_pipes, :boiler]
}

test "the element stays seized until it's taken off the job" {
  expect seized.toggling(:pump).toggling(:pump) == seized
  expect seized.toggling(:element).toggling(:element) == element
}

test "a boiler is stripped of its fittings only to be descaled" {
  more = Job { worn: [:boiler] }.removals().filter(part => not seized.removals().has(part))
  expect more == [:safety_valve, :vacuum_valve, :level_probe]
}

test "an element that isn't on the job can't be seized" {
  expect Job {}.with_element_seized(true).toggling(:element) == element
  expect element.with_element_seized(true) == seized
}
