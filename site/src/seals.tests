expect seals_for([]).is_empty()
expect seals_for([:pump]) == [:pump_ring]

test "the washer between a pipe and its tap is listed once" {
  expect seals_for([:steam_pipe, :steam_tap]) == [:steam_boiler_washer, :steam_tap_washer]
}

test "only the parts that have no sealed joint come off without a new seal" {
  expect Part.all.filter(part => seals_for([part]).is_empty()) == [
    :cup_tray, :drip_tray, :tank, :left_panel, :right_panel, :back_panel, :thermostat, :control_box,
  ]
}
