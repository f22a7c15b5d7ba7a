// The seals that can't be reused, and which parts disturb them.
import json { Json }
import ./parts { Part }

// A seal is spoiled when any one of the parts in `disturbed_by` comes off. The boiler comes out
// with its valves and element still screwed in, so it doesn't disturb theirs.
pub table Seal         | label: Str                          | cents: u16 | disturbed_by: [Part] {
  group_gasket         | "Portafilter gasket"                | 450        | [:shower_screen]
  safety_washer        | "Safety valve washer"               | 110        | [:safety_valve]
  vacuum_washer        | "Vacuum valve washer"               | 90         | [:vacuum_valve]
  probe_sleeve         | "Level probe sleeve"                | 240        | [:level_probe]
  gauge_olive          | "Gauge tube olive"                  | 130        | [:gauge, :boiler]
  pressurestat_washer  | "Pressurestat washer"               | 90         | [:pressurestat, :boiler]
  steam_boiler_washer  | "Steam pipe washer, boiler end"     | 120        | [:steam_pipe, :boiler]
  steam_tap_washer     | "Steam pipe washer, tap end"        | 100        | [:steam_pipe, :steam_tap]
  water_boiler_washer  | "Water pipe washer, boiler end"     | 120        | [:water_pipe, :boiler]
  water_tap_washer     | "Water pipe washer, tap end"        | 100        | [:water_pipe, :water_tap]
  group_boiler_washers | "Group pipe washer set, boiler end" | 260        | [:group_pipes, :boiler]
  group_head_washers   | "Group pipe washer set, group end"  | 260        | [:group_pipes, :group_head]
  feed_boiler_washer   | "Feed pipe washer, boiler end"      | 120        | [:feed_pipe, :boiler]
  feed_valve_washer    | "Feed pipe washer, valve end"       | 80         | [:feed_pipe, :fill_valve]
  pump_ring            | "Pump outlet O-ring"                | 150        | [:fill_valve, :pump]
  flange_gasket        | "Group flange gasket"               | 380        | [:group_head, :front_panel]
  element_gasket       | "Heating element gasket"            | 520        | [:element]
}

pub Seal is Json

// No seal is left off every estimate, since each is on one part or between two.
claim every seal: Seal { 1 <= seal.disturbed_by.size <= 2 }

// This table and the parts' have to describe the same machine. Where a seal joins two parts, one is
// in the other's way, so nothing is quoted as coming out with its pipes still on. Only the gauge's
// thin tube and the pump's outlet can be undone from either side.
claim every seal: Seal {
  if seal != :gauge_olive and seal != :pump_ring and seal.disturbed_by is [first, second] {
    first.blockers.has(second) or second.blockers.has(first)
  }
}

// The new seals that it takes to put the machine back together.
pub fn seals_for(removals: [Part]) -> List<Seal> {
  claim every seal: Seal {
    result.has(seal) == removals.any(part => seal.disturbed_by.has(part))
  }

  // A seal between two parts that both come off is still only one seal.
  claim result.all_distinct(seal => seal)
  claim if removals.is_empty() { result.is_empty() }

  prove Seal.all.all_distinct(seal => seal)
  Seal.all.filter(seal => seal.disturbed_by.any(part => removals.has(part)))
}
