fn paths(form: Form) -> List<Text> { Solid { material: :steel, form }.shapes().map(it => it.path) }

test "a cube shows its front, its right side and its top" {
  expect paths(:box((0, 0, 0), (10, 10, 10))) == [
    "M-8.7,5.0 L0.0,10.0 L0.0,0.0 L-8.7,-5.0 Z",
    "M8.7,5.0 L0.0,10.0 L0.0,0.0 L8.7,-5.0 Z",
    "M0.0,-10.0 L8.7,-5.0 L0.0,0.0 L-8.7,-5.0 Z",
  ]
}

test "an upright rod's side runs between the widest points of its ends" {
  ring = Ring { axis: :z, center: (0, 0, 10), radius: 100 }
  expect [ring.at(-45).text(), ring.at(135).text()] == ["122.5,-10.0", "-122.5,-10.0"]
}

test "a pipe bends round its corner" {
  pipe = paths(:tube([(0, 0, 0), (0, 0, 50), (50, 0, 50)], 4))
  expect pipe.last() == "M0.0,0.0 L0.0,-41.0 Q0.0,-50.0 7.8,-45.5 L43.3,-25.0"
}
