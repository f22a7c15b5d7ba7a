expect seals_for([]).is_empty()
expect seals_for([:pump]) == [:pump_ring]

test "the washer between a pipe and its tap is listed once" {
  expect seals_for([:steam_pipe, :steam_tap]) == [:steam_boiler_washer, :steam_tap_washer]
}

test "only the parts that have no sealed joint come off without a new seal" {
  expect Part.all.filter(part => seals_for([part]).is_empty()) == [
    :cup_tray, :drip_tray, :tank, :left_panel, :right_panel, :back_panel, :thermostat, :control_box,
  ]
}

// The seals at each part's own joints. Most are also disturbed by a part that's in its way, so a
// total wouldn't show that one had gone missing here.
test seals_for {
  [:shower_screen] => [:group_gasket]
  [:safety_valve]  => [:safety_washer]
  [:vacuum_valve]  => [:vacuum_washer]
  [:level_probe]   => [:probe_sleeve]
  [:gauge]         => [:gauge_olive]
  [:pressurestat]  => [:pressurestat_washer]
  [:steam_pipe]    => [:steam_boiler_washer, :steam_tap_washer]
  [:water_pipe]    => [:water_boiler_washer, :water_tap_washer]
  [:group_pipes]   => [:group_boiler_washers, :group_head_washers]
  [:feed_pipe]     => [:feed_boiler_washer, :feed_valve_washer]
  [:fill_valve]    => [:feed_valve_washer, :pump_ring]
  [:steam_tap]     => [:steam_tap_washer]
  [:water_tap]     => [:water_tap_washer]
  [:group_head]    => [:group_head_washers, :flange_gasket]
  [:front_panel]   => [:flange_gasket]
  [:element]       => [:element_gasket]
}

test "the boiler disturbs the seals of what it's joined to, but not of what's screwed into it" {
  expect seals_for([:boiler]) == [
    :gauge_olive, :pressurestat_washer, :steam_boiler_washer, :water_boiler_washer,
    :group_boiler_washers, :feed_boiler_washer,
  ]
}
