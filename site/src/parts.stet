// The parts of a one-group heat exchanger machine, and what is in the way of what.
import json { Json }

// `off` and `on` are the minutes to remove and refit a part once its `blockers` are out of the way.
pub table Part  | label: Str        | off: u8 | on: u8 | blockers: [Part] {
  cup_tray      | "Cup tray"        | 3       | 3      | []
  drip_tray     | "Drip tray"       | 1       | 1      | []
  tank          | "Water tank"      | 2       | 2      | [:cup_tray]
  left_panel    | "Left panel"      | 4       | 5      | [:cup_tray]
  right_panel   | "Right panel"     | 4       | 5      | [:cup_tray]
  back_panel    | "Back panel"      | 4       | 5      | [:tank, :left_panel, :right_panel]
  shower_screen | "Shower screen"   | 3       | 3      | [:drip_tray]
  safety_valve  | "Safety valve"    | 4       | 5      | [:cup_tray]
  vacuum_valve  | "Vacuum valve"    | 3       | 4      | [:cup_tray]
  level_probe   | "Level probe"     | 3       | 4      | [:cup_tray]
  gauge         | "Gauge"           | 5       | 6      | [:left_panel]
  thermostat    | "Thermostat"      | 3       | 4      | [:right_panel]
  pressurestat  | "Pressurestat"    | 6       | 8      | [:right_panel]
  control_box   | "Control box"     | 6       | 8      | [:back_panel]
  steam_pipe    | "Steam pipe"      | 5       | 7      | [:left_panel]
  water_pipe    | "Water pipe"      | 5       | 7      | [:right_panel]
  group_pipes   | "Group pipes"     | 8       | 12     | [:left_panel, :right_panel]
  feed_pipe     | "Feed pipe"       | 6       | 8      | [:back_panel]
  fill_valve    | "Fill valve"      | 5       | 7      | [:feed_pipe]
  pump          | "Pump"            | 8       | 10     | [:feed_pipe]
  steam_tap     | "Steam tap"       | 5       | 6      | [:steam_pipe]
  water_tap     | "Water tap"       | 5       | 6      | [:water_pipe]
  group_head    | "Group head"      | 10      | 14     | [:shower_screen, :group_pipes]
  front_panel   | "Front panel"     | 8       | 10     | [:gauge, :steam_tap, :water_tap, :group_head]
  boiler        | "Boiler"          | 18      | 24     | boiler_connections
  element       | "Heating element" | 10      | 12     | [:thermostat, :water_pipe, :feed_pipe]
}

pub Part is Json

const boiler_connections: [Part] = [
  :pressurestat, :steam_pipe, :water_pipe, :group_pipes, :feed_pipe,
]

// The table is in working order, so nothing is ever in its own way.
claim every part: Part {
  every blocker in part.blockers { Int(blocker) < Int(part) }
}

pub fn Part.minutes_off_and_on(self) -> Int { Int(@off) + @on }
