test "a close view is centered on its subject, unless that would show past an edge" {
  expect Camera { center: Point { x: 500.0, y: 300.0 }, zoom: 2.0 }.corner()
    == Point { x: 200.0, y: 120.0 }
  expect Camera { center: Point { x: 20.0, y: 700.0 }, zoom: 2.0 }.corner()
    == Point { x: 0.0, y: 360.0 }
}

test "a press is placed in the picture by what's in view" {
  close = Camera { center: Point { x: 500.0, y: 300.0 }, zoom: 2.0 }
  expect close.point_at(150.0, 90.0, 300.0) == Point { x: 500.0, y: 300.0 }
  expect Camera {}.point_at(150.0, 90.0, 300.0) == Point { x: 600.0, y: 360.0 }
}
