// What the workshop does to each part when it's worn.
import ./parts { Part }

pub data Repair {
  title: Str,
  // The time at the bench, on top of removing and refitting.
  minutes: u8,
  spare: Str,
  cents: u16,
  // How the part fails with age. One that only gets damaged has none, and is never suggested.
  symptom: Str?,
}

fn Repair.new(title: Str, minutes: u8, spare: Str, cents: u16, symptom: Str? = none) -> Repair {
  Repair { title, minutes, spare, cents, symptom }
}

pub table repair_of(part: Part) -> Repair {
  :cup_tray      => Repair("Replace the cup tray", 0, "Cup tray", 3800)
  :drip_tray     => Repair("Replace the drip tray", 0, "Drip tray and grid", 4200)
  :tank          => Repair("Replace the water tank", 0, "Water tank, 3 L", 2400)
  :left_panel    => Repair("Replace the left panel", 0, "Left panel", 6500)
  :right_panel   => Repair("Replace the right panel", 0, "Right panel", 6500)
  :back_panel    => Repair("Replace the back panel", 0, "Back panel", 5500)
  :front_panel   => Repair("Replace the front panel", 10, "Front panel", 9500)
  :steam_pipe    => Repair("Replace the steam pipe", 5, "Copper steam pipe", 1900)
  :water_pipe    => Repair("Replace the water pipe", 5, "Copper water pipe", 1900)
  :group_pipes   => Repair("Replace the group pipes", 10, "Copper group pipe set", 4400)
  :feed_pipe     => Repair("Replace the feed pipe", 5, "Copper feed pipe", 1700)
  :shower_screen => Repair("Replace the shower screen", 4, "Shower screen", 700, "Clogs, and the coffee runs unevenly.")
  :safety_valve  => Repair("Replace the safety valve", 3, "Safety valve, 1.8 bar", 1800, "Its spring tires, and it leaks steam.")
  :vacuum_valve  => Repair("Replace the vacuum valve", 2, "Vacuum valve", 1100, "Sticks open, and spits on the wiring.")
  :level_probe   => Repair("Replace the level probe", 3, "Level probe", 1400, "Scales over, and the boiler overfills.")
  :gauge         => Repair("Replace the gauge", 4, "Boiler pressure gauge", 3200, "Drifts, and hides the real pressure.")
  :thermostat    => Repair("Replace the thermostat", 2, "Safety thermostat", 900, "Trips early, and the machine goes cold.")
  :pressurestat  => Repair("Replace the pressurestat", 10, "Pressurestat", 4200, "Its contacts burn, and the heat swings.")
  :control_box   => Repair("Replace the control box", 5, "Level control box", 8900, "Its relay wears, and filling stops.")
  :fill_valve    => Repair("Replace the fill valve", 3, "Solenoid fill valve", 2900, "Stops sealing, and floods the boiler.")
  :pump          => Repair("Replace the pump", 8, "Vibration pump, 48 W", 3400, "Gets loud, and loses brewing pressure.")
  :steam_tap     => Repair("Rebuild the steam tap", 12, "Steam tap repair kit", 1200, "Its seat wears, and the wand drips.")
  :water_tap     => Repair("Rebuild the water tap", 12, "Water tap repair kit", 1200, "Its seat wears, and the spout drips.")
  :group_head    => Repair("Overhaul the group head", 35, "Group valve and spring kit", 3600, "Its valves wear, and the lever leaks.")
  :boiler        => Repair("Descale the boiler", 45, "Descaling bath", 1500, "Scales up, and is slow to heat.")
  :element       => Repair("Replace the heating element", 10, "Heating element, 1400 W", 5800, "Cracks, and trips the power.")
}

// The parts that are stripped from a part to repair it, but that stay on if it is only removed.
pub table stripped_from(part: Part) -> [Part] {
  // The acid bath would ruin anything that was left screwed in.
  :boiler => [:safety_valve, :vacuum_valve, :level_probe, :element]
  else    => []
}
