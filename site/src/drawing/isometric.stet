// Flattens simple solids into SVG paths, as an isometric view shows them. On the page, x runs down
// to the right, y runs down to the left and z runs up.

pub type Point = (Int, Int, Int)
pub type Axis = x | y | z
pub type Material = steel | copper | brass | plastic | water | china

pub type Form =
  | box(from: Point, to: Point)
  | rod(axis: Axis, from: Point, length: Int, radius: Int)
  | nut(axis: Axis, from: Point, length: Int, radius: Int)
  | tube(through: List<Point>, width: Int)
  | marking(through: List<Point>)

pub data Solid { material: Material, form: Form }

// How a path is painted. The first three are faces, named for the light that they get.
pub type Paint = bright | middle | shaded | shine | tube_edge | tube | line

pub data Shape { path: Text, material: Material, paint: Paint, stroke_width: Int = 1 }

// A place on the page.
pub data Spot { x: F64, y: F64 }

const pi = 3.141592653589793

pub fn project(point: Point) -> Spot {
  (x, y, z) = point
  Spot { x: F64(x - y) * 0.866, y: F64(x + y) * 0.5 - F64(z) }
}

pub fn moved(point: Point, by: Point) -> Point { (point.0 + by.0, point.1 + by.1, point.2 + by.2) }

// The paths to paint for a solid, from the back to the front.
pub fn Solid.shapes(self) -> List<Shape> {
  match @form {
    :box(from, to) => @painted(box_faces(from, to))
    :rod(axis, from, length, radius) =>
      @painted(rod_faces(Ring { axis, center: from, radius }, length))
    :nut(axis, from, length, radius) =>
      @painted(nut_faces(Ring { axis, center: from, radius }, length))
    :marking(through) => @painted([(:line, line_through(through.map(project)))])
    :tube(through, width) => {
      inside = Shape {
        path: bends_through(through.map(project)),
        material: @material,
        paint: :tube,
        stroke_width: width,
      }

      [Shape { ..inside, paint: :tube_edge, stroke_width: width + 2 }, inside]
    }
  }
}

type Face = (Paint, Text)

fn Solid.painted(self, faces: [Face]) -> List<Shape> {
  faces.map(((paint, path)) => Shape { path, material: @material, paint })
}

fn box_faces(from: Point, to: Point) -> List<Face> {
  (left, back, bottom) = from
  (right, front, top) = to
  [
    (:middle, polygon([(left, front, bottom), (right, front, bottom), to, (left, front, top)])),
    (:shaded, polygon([(right, back, bottom), (right, front, bottom), to, (right, back, top)])),
    (:bright, polygon([(left, back, top), (right, back, top), to, (left, front, top)])),
  ]
}

// A circle round an axis. The half that faces the viewer is from -45 to 135 degrees.
type Ring { axis: Axis, center: Point, radius: Int }

table directions_across(axis: Axis) -> (Point, Point) {
  :x => ((0, 1, 0), (0, 0, 1))
  :y => ((1, 0, 0), (0, 0, 1))
  :z => ((1, 0, 0), (0, 1, 0))
}

fn Ring.at(self, degrees: Int) -> Spot {
  (first, second) = directions_across(@axis)
  (center, across, up) = (project(@center), project(first), project(second))
  angle = F64(degrees) * pi / 180.0
  (cosine, sine) = (angle.cos() * F64(@radius), angle.sin() * F64(@radius))
  Spot {
    x: center.x + across.x * cosine + up.x * sine,
    y: center.y + across.y * cosine + up.y * sine,
  }
}

fn Ring.arc(self, from: Int, steps: Int, step: Int = 15) -> List<Spot> {
  List.filled_by(steps + 1, index => @at(from + index * step))
}

fn Ring.slid(self, length: Int) -> Ring {
  along = match @axis {
    :x => (length, 0, 0)
    :y => (0, length, 0)
    :z => (0, 0, length)
  }

  Ring { ..self, center: moved(@center, along) }
}

fn rod_faces(far: Ring, length: Int) -> List<Face> {
  near = far.slid(length)
  [
    (:middle, outline(far.arc(-45, 12) + near.arc(-45, 12).reversed())),
    (:shine, outline(far.arc(60, 2) + near.arc(60, 2).reversed())),
    (if far.axis == :x { :shaded } else { :bright }, outline(near.arc(0, 23))),
  ]
}

fn nut_faces(far: Ring, length: Int) -> List<Face> {
  near = far.slid(length)
  var faces = List<Face>()
  for index, paint in [Paint.shaded, :middle, :bright] {
    from = index * 60 - 45
    faces.push(
      (paint, outline([far.at(from), far.at(from + 60), near.at(from + 60), near.at(from)]))
    )
  }

  faces.push((:bright, outline(near.arc(-45, 5, step: 60))))
  faces
}

fn Spot.text(self) -> Text { "{@x.to_fixed(1)},{@y.to_fixed(1)}" }

// The spot a short way toward another, but never past the middle.
fn Spot.toward(self, other: Spot) -> Spot {
  (across, down) = (other.x - @x, other.y - @y)
  share = min(0.5, 9.0 / (across * across + down * down).sqrt())
  Spot { x: @x + across * share, y: @y + down * share }
}

pub fn line_through(spots: [Spot]) -> Text { "M" + spots.map(spot => spot.text()).join(" L") }

fn outline(spots: [Spot]) -> Text { line_through(spots) + " Z" }

fn polygon(corners: [Point]) -> Text { outline(corners.map(project)) }

// A line whose corners are rounded, as a bent pipe's are.
fn bends_through(spots: [Spot]) -> Text {
  var path = "M{spots[0].text()}"
  for at in 1..spots.size - 1 {
    corner = spots[at]
    (before, after) = (corner.toward(spots[at - 1]), corner.toward(spots[at + 1]))
    path.add(" L{before.text()} Q{corner.text()} {after.text()}")
  }

  path + " L{spots[spots.size - 1].text()}"
}
