expect removals_for([]).is_empty()
expect removals_for([:steam_tap]) == [:cup_tray, :left_panel, :steam_pipe, :steam_tap]

test "two taps share the cup tray, whatever order they're asked for in" {
  expect removals_for([:water_tap, :steam_tap, :water_tap])
    == [:cup_tray, :left_panel, :right_panel, :steam_pipe, :water_pipe, :steam_tap, :water_tap]
}

// Takes a part off as a mechanic would, clearing the way first.
fn take_off(part: Part, edit bench: List<Part>) {
  for blocker in part.blockers { take_off(blocker, edit bench) }
  if not bench.has(part) { bench.push(part) }
}

test "the same parts end up on the bench as when they're taken off one by one" (
  wanted: List<Part>,
) {
  var bench = List<Part>()
  for part in wanted { take_off(part, edit bench) }
  expect removals_for(wanted) == bench.sorted_by(part => Int(part))
}
