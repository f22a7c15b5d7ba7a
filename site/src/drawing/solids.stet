// The shape of each part, where it sits in the assembled machine. The front faces along y.
import ../parts { Part }
import ./isometric { Form, Point, Solid }

fn steel(take form: Form) -> Solid { Solid { material: :steel, form } }
fn copper(take form: Form) -> Solid { Solid { material: :copper, form } }
fn brass(take form: Form) -> Solid { Solid { material: :brass, form } }
fn plastic(take form: Form) -> Solid { Solid { material: :plastic, form } }
fn water(take form: Form) -> Solid { Solid { material: :water, form } }

fn china(take form: Form) -> Solid { Solid { material: :china, form } }

// Each list runs from the back to the front.
pub table solids_of(part: Part) -> List<Solid> {
  :cup_tray      => cup_tray()
  :drip_tray     => drip_tray()
  :tank          => [water(:box((-50, -86, 60), (50, -48, 140))), plastic(:rod(:z, (0, -67, 140), 5, 12))]
  :left_panel    => side_panel(-70)
  :right_panel   => side_panel(73)
  :back_panel    => back_panel()
  :front_panel   => front_panel()
  :shower_screen => shower_screen()
  :safety_valve  => boiler_fitting(-22) + [brass(:rod(:z, (-22, 10, 124), 18, 8)), brass(:nut(:z, (-22, 10, 142), 5, 7))]
  :vacuum_valve  => boiler_fitting(4) + [steel(:rod(:z, (4, 10, 124), 9, 7)), steel(:rod(:z, (4, 10, 133), 9, 2))]
  :level_probe   => [steel(:tube([(28, 10, 70), (28, 10, 106)], 2))] + boiler_fitting(28) + [plastic(:rod(:z, (28, 10, 124), 14, 4))]
  :gauge         => gauge()
  :thermostat    => [steel(:rod(:x, (54, -16, 98), 3, 13)), plastic(:rod(:x, (57, -16, 98), 9, 10)), copper(:rod(:x, (66, -16, 98), 4, 3))]
  :pressurestat  => pressurestat()
  :control_box   => control_box()
  :steam_pipe    => pipe([(-42, 0, 104), (-42, 0, 140), (-42, 45, 140), (-42, 45, 122), (-42, 70, 122)])
  :water_pipe    => pipe([(44, 0, 20), (44, 0, 8), (44, 50, 8), (44, 50, 70), (44, 70, 70)])
  :group_pipes   => pipe([(-10, 20, 104), (-10, 20, 124), (-10, 70, 124)]) + pipe([(10, 20, 84), (10, 20, 66), (10, 48, 66), (10, 48, 102), (10, 70, 102)])
  :feed_pipe     => pipe([(50, -70, 24), (50, -70, 70), (50, -36, 70), (50, -36, 50), (50, -10, 50)])
  :fill_valve    => fill_valve()
  :pump          => pump()
  :steam_tap     => tap(-50, wand_end: 45)
  :water_tap     => tap(50, wand_end: 70)
  :group_head    => group_head()
  :boiler        => boiler()
  :element       => element()
}

// The chassis, which never comes off.
pub fn base() -> List<Solid> {
  feet = [(-55, 125), (55, -75), (55, 125)].map(((x, y)) => plastic(:rod(:z, (x, y, -28), 20, 9)))
  feet + [steel(:box((-73, -93, -8), (73, 140, 0)))]
}

fn lines(count: Size, ends: fn(Int) -> List<Point>) -> List<Solid> {
  List.filled_by(count, index => steel(:marking(ends(index))))
}

fn cup_tray() -> List<Solid> {
  rail = steel(
    :tube(
      [
        (-64, 70, 154), (-64, 70, 168), (-64, -84, 168), (64, -84, 168), (64, 70, 168),
        (64, 70, 154),
      ],
      2,
    )
  )
  slots = lines(9, index => [(-48, index * 15 - 62, 154), (48, index * 15 - 62, 154)])
  [steel(:box((-73, -93, 150), (73, 83, 154)))] + slots + cup(-26, 34) + cup(22, 14) + [rail]
}

fn cup(x: Int, y: Int) -> List<Solid> {
  handle = [(x + 8, y - 8, 172), (x + 17, y - 17, 172), (x + 17, y - 17, 160), (x + 8, y - 8, 160)]
  [
    china(:tube(handle, 3)),
    china(:rod(:z, (x, y, 154), 22, 13)),
    china(:rod(:z, (x, y, 176), 0, 10)),
  ]
}

fn side_panel(x: Int) -> List<Solid> {
  vents = lines(5, index => [(x, -60, 90 + index * 9), (x, 20, 90 + index * 9)])
  [steel(:box((x - 3, -93, 0), (x, 80, 150)))] + vents
}

fn back_panel() -> List<Solid> {
  vents = lines(7, index => [(index * 12 - 36, -90, 100), (index * 12 - 36, -90, 128)])
  [steel(:box((-70, -93, 0), (70, -90, 150)))] + vents
}

fn front_panel() -> List<Solid> {
  holes = [(-50, 124, 6), (50, 124, 6), (0, 108, 12), (44, 52, 14)]
  [steel(:box((-73, 80, 0), (73, 83, 150)))]
    + holes.map(((x, z, radius)) => plastic(:rod(:y, (x, 83, z), 0, radius)))
}

fn drip_tray() -> List<Solid> {
  grid = lines(13, index => [(index * 10 - 60, 92, 18), (index * 10 - 60, 132, 18)])
  [steel(:box((-73, 84, 0), (73, 140, 18)))] + grid
}

// A copper pipe with a union nut at each end. It starts upright, and ends facing the front.
fn pipe(through: [Point]) -> List<Solid> {
  [
    brass(:nut(:z, through[0], 6, 7)),
    copper(:tube(through, 5)),
    brass(:nut(:y, through[through.size - 1], 8, 7)),
  ]
}

fn boiler_fitting(x: Int) -> List<Solid> {
  [brass(:rod(:z, (x, 10, 104), 13, 6)), brass(:nut(:z, (x, 10, 117), 7, 12))]
}

fn boiler() -> List<Solid> {
  shell = [
    copper(:rod(:x, (-56, 10, 68), 102, 38)),
    brass(:rod(:x, (46, 10, 68), 6, 41)),
    plastic(:rod(:x, (52, 10, 62), 0, 16)),
  ]
  shell + [-40, -18, 4, 26].map(x => brass(:rod(:z, (x, 10, 104), 7, 6)))
}

fn element() -> List<Solid> {
  [
    copper(:tube([(54, 4, 70), (-30, 4, 70), (-30, 4, 54), (54, 4, 54)], 4)),
    copper(:tube([(54, 16, 70), (-30, 16, 70), (-30, 16, 54), (54, 16, 54)], 4)),
    brass(:nut(:x, (53, 10, 62), 9, 22)),
    steel(:rod(:x, (62, 2, 62), 8, 4)),
    steel(:rod(:x, (62, 18, 62), 8, 4)),
  ]
}

fn group_head() -> List<Solid> {
  [
    steel(:box((-16, 83, 94), (16, 88, 124))),
    steel(:rod(:z, (0, 99, 48), 14, 6)),
    steel(:nut(:z, (0, 99, 62), 9, 11)),
    steel(:rod(:z, (0, 99, 71), 56, 10)),
    steel(:nut(:z, (0, 99, 127), 9, 12)),
    steel(:box((-8, 106, 102), (8, 124, 116))),
    steel(:rod(:z, (0, 134, 90), 18, 20)),
    steel(:rod(:z, (0, 134, 108), 9, 13)),
    steel(:tube([(9, 99, 98), (24, 99, 98), (24, 106, 80)], 3)),
    plastic(:tube([(24, 106, 80), (24, 111, 67)], 7)),
  ]
}

fn shower_screen() -> List<Solid> {
  mesh = lines(4, index => [(index * 6 - 9, 124, 90), (index * 6 - 9, 144, 90)])
    + lines(4, index => [(-10, 125 + index * 6, 90), (10, 125 + index * 6, 90)])
  [steel(:rod(:z, (0, 134, 83), 7, 17))] + mesh
}

fn tap(x: Int, wand_end: Int) -> List<Solid> {
  [
    brass(:nut(:y, (x, 83, 124), 6, 10)),
    steel(:tube([(x, 98, 122), (x, 98, 102), (x, 116, 92), (x, 122, wand_end)], 4)),
    steel(:rod(:z, (x, 122, wand_end - 8), 9, 4)),
    steel(:rod(:y, (x, 89, 124), 20, 7)),
    plastic(:rod(:y, (x, 109, 124), 14, 13)),
  ]
}

fn gauge() -> List<Solid> {
  [
    brass(:rod(:y, (44, 80, 52), 9, 17)),
    china(:rod(:y, (44, 89, 52), 0, 14)),
    steel(:marking([(42, 89, 49), (51, 89, 61)])),
  ]
}

fn pressurestat() -> List<Solid> {
  [
    brass(:nut(:z, (48, -26, 92), 12, 6)),
    brass(:rod(:z, (48, -26, 106), 6, 17)),
    plastic(:box((33, -41, 116), (63, -11, 140))),
    steel(:rod(:z, (48, -26, 140), 3, 4)),
  ]
}

fn control_box() -> List<Solid> {
  terminals =
    List.filled_by(5, index => brass(:box((-54, index * 9 - 75, 46), (-48, index * 9 - 74, 54))))
  [plastic(:box((-64, -82, 8), (-38, -30, 46)))] + terminals
}

fn fill_valve() -> List<Solid> {
  [
    brass(:box((38, -60, 4), (58, -40, 18))),
    brass(:nut(:y, (48, -40, 11), 9, 6)),
    plastic(:rod(:z, (48, -50, 20), 20, 11)),
    steel(:nut(:z, (48, -50, 40), 5, 5)),
  ]
}

fn pump() -> List<Solid> {
  [
    plastic(:rod(:x, (-44, -50, 18), 16, 5)),
    plastic(:box((-30, -66, 2), (-25, -34, 34))),
    copper(:rod(:x, (-25, -50, 18), 32, 15)),
    plastic(:box((7, -66, 2), (12, -34, 34))),
    brass(:rod(:x, (12, -50, 18), 14, 7)),
    brass(:nut(:x, (26, -50, 18), 7, 8)),
  ]
}
