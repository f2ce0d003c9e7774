const canvas = Canvas {
  window: Window { west: 10, north: 20, width: 32, height: 16 },
  cell_size: 25.0,
}

test "the window fills the map" {
  expect canvas.rectangle(10, 20, 32, 16) == "M0.0 0.0H320.0V160.0H0.0z"
  expect canvas.scale_bar() == (200, 80.0)
}

test "a line is drawn only where it comes near the map" {
  points = [(0, 0), (0, 21), (11, 21), (99, 21), (99, 25), (12, 25)].map(((x, y)) => Point {
    x: F64(x),
    y: F64(y),
  })

  expect canvas.line(points) == "M-100.0 10.0L10.0 10.0L890.0 10.0M890.0 50.0L20.0 50.0"
}

test "markers for one place move apart" {
  place = Point { x: 20.0, y: 28.0 }
  first = canvas.free_spot(place, [])
  second = canvas.free_spot(place, [first])
  expect first == canvas.project(place)
  expect 2.0 * marker_radius < (second.x - first.x).hypot(second.y - first.y) < 4.0 * marker_radius
}
