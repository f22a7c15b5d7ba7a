// Where everything goes on the page when the machine is pulled apart.
import ../parts { Part }
import ../seals { Seal }
import ./isometric { Shape }
import ./solids { base, solids_of }

pub type Place = (Int, Int)

pub data Piece {
  key part: Part,
  shapes: List<Shape>,
  // How far the part moves from where it sits in the machine.
  shift: Place,
  // The middle of its name.
  label: Place,
}

fn Piece.new(part: Part, shift: Place, label: Place) -> Piece {
  Piece { part, shapes: solids_of(part).flat_map(solid => solid.shapes()), shift, label }
}

pub const base_shapes: List<Shape> = base().flat_map(solid => solid.shapes())
pub const base_shift: Place = (110, 250)

// These are in painting order, from the back to the front.
pub const pieces: List<Piece> = [
  Piece(:left_panel, (-320, -165), (-345, -180)),
  Piece(:back_panel, (320, -165), (378, -172)),
  Piece(:control_box, (-225, -185), (-221, -211)),
  Piece(:tank, (180, -110), (208, -168)),
  Piece(:pump, (-26, 125), (-16, 124)),
  Piece(:fill_valve, (30, 150), (172, 140)),
  Piece(:feed_pipe, (85, -25), (180, -32)),
  Piece(:boiler, (0, 0), (-52, -4)),
  Piece(:safety_valve, (-62, -118), (-94, -207)),
  Piece(:vacuum_valve, (5, -130), (0, -207)),
  Piece(:level_probe, (74, -173), (94, -207)),
  Piece(:pressurestat, (235, 10), (299, -50)),
  Piece(:thermostat, (225, 100), (290, 57)),
  Piece(:element, (150, 86), (244, 102)),
  Piece(:water_pipe, (-125, 110), (-105, 166)),
  Piece(:steam_pipe, (-95, -5), (-160, -88)),
  Piece(:group_pipes, (-104, 72), (-140, 54)),
  Piece(:right_panel, (320, 195), (415, 258)),
  Piece(:front_panel, (-205, 112), (-300, 180)),
  Piece(:cup_tray, (0, -220), (128, -325)),
  Piece(:drip_tray, (-20, 280), (-175, 360)),
  Piece(:gauge, (-293, 225), (-325, 277)),
  Piece(:steam_tap, (-251, 20), (-444, -20)),
  Piece(:shower_screen, (-303, 250), (-419, 263)),
  Piece(:group_head, (-303, 175), (-442, 70)),
  Piece(:water_tap, (-150, 255), (-150, 238)),
]

// The dashed lines that join a part to what it's fitted on.
pub const leaders: List<(Place, Place)> = [
  ((-90, -180), (-24, -115)),
  ((0, -180), (-5, -104)),
  ((90, -180), (14, -93)),
  ((-122, -130), (-43, -126)),
  ((-205, -108), (-357, -87)),
  ((-120, -30), (-76, -52)),
  ((-104, -2), (-60, -40)),
  ((-186, -16), (-360, 106)),
  ((-86, 100), (-10, -10)),
  ((-156, 108), (-176, 188)),
  ((124, -52), (68, -42)),
  ((190, -52), (118, 100)),
  ((280, -76), (66, -76)),
  ((278, 18), (68, -60)),
  ((110, 12), (38, -30)),
  ((52, 104), (95, 134)),
  ((-419, 166), (-419, 216)),
]

// Each seal is drawn in the gap at its joint.
pub table place_of(seal: Seal) -> Place {
  :group_gasket         => (-419, 195)
  :safety_washer        => (-58, -148)
  :vacuum_washer        => (-2, -148)
  :probe_sleeve         => (56, -141)
  :gauge_olive          => (-303, 216)
  :pressurestat_washer  => (245, -76)
  :steam_boiler_washer  => (-100, -129)
  :steam_tap_washer     => (-330, -91)
  :water_boiler_washer  => (-66, 71)
  :water_tap_washer     => (-170, 165)
  :group_boiler_washers => (-96, -30)
  :group_head_washers   => (-197, -6)
  :feed_boiler_washer   => (100, -48)
  :feed_valve_washer    => (128, 79)
  :pump_ring            => (72, 118)
  :flange_gasket        => (-351, 100)
  :element_gasket       => (84, -3)
}
