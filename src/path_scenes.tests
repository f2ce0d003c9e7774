// A route follows the paths as they're drawn, however the grid lies.
import random { Rng }
import ./card { Route }
import ./frame { Point }
import ./gauge { Onset }
import ./sample { Plot, first_card }
import ./scenes { Row, Scene, at, some_number, toward }

const origin = Point { x: 0.0, y: 0.0 }

fn some_scene(edit rng: Rng) -> Scene { Scene(edit rng, [4, 10, 30][rng.below(3)], 150) }

// The village is at one of the two points, and its shelter is at the other.
fn route_of(edit rng: Rng, scene: Scene, paths: List<Row>, a: Point, b: Point) -> Route? {
  (from, to) = if rng.chance(0.5) { (a, b) } else { (b, a) }
  plot = Plot {
    ..scene.plot(),
    villages: "Para,{scene.position(from)}",
    landmarks: "Para,School,{scene.position(to)},15,yes",
    paths: scene.rows(edit rng, paths),
  }

  first_card(plot.files()).shelters[0].route
}

// Returns a height for something low, and when it goes under.
fn some_dip(edit rng: Rng) -> (Text, Onset) {
  if rng.chance(0.7) { ("9.5", :at(950)) } else { ("unknown", :unknown) }
}

// A road at 13 m along the x axis, in one row or in two that meet at `joint`.
fn some_road(edit rng: Rng, joint: F64) -> List<Row> {
  (west, middle, east) = (at(-150.0, 0.0), at(joint, 0.0), at(150.0, 0.0))
  if rng.chance(0.5) { return [Row("Road", "13", [west, east])] }
  [Row("Road", "13", [west, middle]), Row("Road", "13", [middle, east])]
}

const by_road = Route { paths: ["Road"], cut_off: :at(1300), weakest: :path("Road") }

test "a bridge cuts off the lane that it links to a road, but not the road" (seed: u32) {
  var rng = random.new(seed)
  scene = some_scene(edit rng)
  (degrees, (height, onset)) = (some_number(edit rng, 45.0, 135.0), some_dip(edit rng))
  landing = toward(origin, degrees, some_number(edit rng, 1.5, 9.0))
  home = toward(origin, degrees, 150.0)
  paths = some_road(edit rng, 0.0)
    + [Row("Bridge", height, [origin, landing]), Row("Lane", "13", [landing, home])]
  route = route_of(edit rng, scene, paths, home, at(150.0, 0.0))
  expect route?.cut_off == onset and route?.weakest == :path("Bridge")

  // A section within one cell counts for those who change rows in that cell.
  if paths.size == 3 {
    expect route_of(edit rng, scene, paths, at(-150.0, 0.0), at(150.0, 0.0)) == by_road
  }
}

test "a route changes to a lane that bends close by only if that comes within 1 m" (seed: u32) {
  var rng = random.new(seed)
  scene = some_scene(edit rng)
  apart = [-0.5, 0.0, 1.0, 1.001, rng.float(), some_number(edit rng, 1.001, 9.0)][rng.below(6)]
  paths = some_road(edit rng, 60.0)
    + [Row("Lane", "13", [at(-90.0, 100.0), at(0.0, apart), at(90.0, 100.0)])]
  route = route_of(edit rng, scene, paths, at(-90.0, 100.0), at(150.0, 0.0))
  expect (route is not none) == (apart <= 1.0)
}

fn length_of(points: [Point]) -> F64 {
  List
    .filled_by(
      points.size - 1,
      i => (points[i + 1].x - points[i].x).hypot(points[i + 1].y - points[i].y),
    )
    .sum()
}

test "of two roads that last as long, the shorter is named, whatever their shapes" (seed: u32) {
  var rng = random.new(seed)
  scene = some_scene(edit rng)
  (from, to) = (at(-130.0, 0.0), at(130.0, 0.0))
  var paths = List<Row>(), lengths = List<F64>()
  for (name, side) in [("North road", 1.0), ("South road", -1.0)] {
    width = some_number(edit rng, 20.0, 90.0)
    bends = List.filled_by(5, i => at(50.0 * F64(i - 2), side * some_number(edit rng, 20.0, width)))
    points: List<Point> = [from] + bends + [to]
    joint = 1 + rng.below(5)
    paths.extend([Row(name, "13", points[..joint + 1]), Row(name, "13", points[joint..])])
    lengths.push(length_of(points))
  }

  if (lengths[0] - lengths[1]).abs() < 0.01 { return }
  shorter = if lengths[0] < lengths[1] { "North road" } else { "South road" }
  expect route_of(edit rng, scene, paths, from, to)?.paths == [shorter]
}

test "a route along a road names none of the lanes that it passes" (seed: u32) {
  var rng = random.new(seed)
  scene = some_scene(edit rng)
  var paths = some_road(edit rng, 60.0)
  for _ in 0..3 {
    mouth = at(some_number(edit rng, -150.0, -120.0), 0.0)
    paths.push(Row("Lane", "13", [mouth, toward(mouth, 360.0 * rng.float(), 50.0)]))
  }

  expect route_of(edit rng, scene, paths, at(-150.0, 0.0), at(150.0, 0.0)) == by_road
}

// It lies along the x axis, and may stray up to 1 m from it.
fn some_washout(edit rng: Rng, height: Str, west: F64, east: F64) -> Row {
  stray = [0.0, 1.0][rng.below(2)]
  points = [west, (west + east) / 2.0, east].map(x => at(x, some_number(edit rng, -stray, stray)))
  Row("Washout", height, points)
}

test "a washed-out piece of any length cuts every route along it" (seed: u32) {
  var rng = random.new(seed)
  scene = some_scene(edit rng)
  (length, (height, onset)) = ([1.0, 5.0, 60.0][rng.below(3)] * rng.float(), some_dip(edit rng))
  var paths = some_road(edit rng, some_number(edit rng, -2.0, length + 2.0))
  paths.push(some_washout(edit rng, height, 0.0, length))
  if length > 2.0 and rng.chance(0.3) {
    paths.push(Row("Bus road", "13", [at(-90.0, 50.0), at(-40.0, 0.0), at(100.0, 0.0)]))
  }

  // It may start on the washed-out piece itself.
  start = if paths.size == 2 and length > 2.0 and rng.chance(0.5) { length - 1.0 } else { -150.0 }
  route = route_of(edit rng, scene, paths, at(start, 0.0), at(150.0, 0.0))
  expect route?.cut_off == onset and route?.weakest == :path("Washout")
}

test "a washed-out piece cuts no route that turns off before it, or crosses it" (seed: u32) {
  var rng = random.new(seed)
  scene = some_scene(edit rng)
  (degrees, (height, _)) = (some_number(edit rng, 20.0, 160.0), some_dip(edit rng))
  crossing = at([0.0, some_number(edit rng, -5.0, 5.0), 25.0][rng.below(3)], 0.0)
  (north, south) = (toward(crossing, degrees, 125.0), toward(crossing, degrees, -125.0))
  paths = some_road(edit rng, 100.0)
    + [some_washout(edit rng, height, 0.0, 50.0), Row("Lane", "13", [south, north])]
  start = if crossing.x <= 0.0 { at(-150.0, 0.0) } else { south }
  expect route_of(edit rng, scene, paths, start, north)?.cut_off == :at(1300)
}
