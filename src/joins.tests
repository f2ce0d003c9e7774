import random { Rng }
import ./grid { cells_around }
import ./join_model { Dot, Scale, landing }
import ./places { parse_paths }
import ./spots { trace_paths }

// Returns the join of a point, given in meters, to these rows of paths.csv, on a grid of 100 m by
// 60 m.
fn join_at(x: F64, y: F64, rows: [Str], cell_size: F64 = 10.0) -> Join? {
  (width, height) = (cells_in(100.0, cell_size), cells_in(60.0, cell_size))
  frame = Frame { west: 0.0, south: 0.0, cell_size, width, height }
  paths = parse_paths("name,height,wkt\n{rows.join("\n")}", frame)
  find(frame.locate(Point { x, y }), trace_paths(frame, paths))
}

fn cells_in(meters: F64, cell_size: F64) -> Size {
  Size((meters / cell_size).round().to_int() else panic("it's finite"))
}

fn spot(path: Size, section: Size, position: Size, along: Int) -> Spot {
  Spot { path, section, position, along }
}

fn cells(pairs: [(Int, Int)]) -> List<Cell> { pairs.map(((column, row)) => Cell { column, row }) }

const lane = `Lane,,"LINESTRING (15 25, 75 25)"`

test "a join may be 8 m long, and no longer, whatever the cell size" {
  cell_size = each(10.0, 4.0, 1.0, 0.1, 0.01)
  for (x, y) in [(83.0, 25.0), (7.0, 25.0), (44.4, 33.0), (44.4, 17.0), (81.4, 29.8)] {
    expect join_at(x, y, [lane], cell_size) is not none
  }

  for (x, y) in [(83.001, 25.0), (6.999, 25.0), (44.4, 33.001), (44.4, 16.999), (81.4, 29.801)] {
    expect join_at(x, y, [lane], cell_size) is none
  }
}

test "a point is joined anywhere along a line" {
  expect join_at(44.0, 31.0, [lane])
    == Join { spot: spot(0, 0, 3, 29_000), ground: cells([(4, 2), (4, 3)]) }
  expect join_at(44.0, 31.0, [`Lane,,"LINESTRING (15 5, 15 25, 35 25, 35 25, 75 25)"`])?.spot
    == spot(0, 0, 5, 49_000)
}

test "a point that's off the grid, or has a path in its cell, isn't joined" {
  expect join_at(-3.0, 25.0, [`Lane,,"LINESTRING (2 25, 75 25)"`]) is none
  expect join_at(15.0, 29.0, [`Road,,"LINESTRING (2 31, 75 31)"`, lane]) is none
  expect join_at(15.0, 29.0, []) is none
}

test "the nearest spot may be off the grid" {
  expect join_at(3.0, 25.0, [
    `Out,,"LINESTRING (-4 5, -4 55)"`,
    `Lane,,"LINESTRING (10.5 25, 75 25)"`,
  ]) == Join { spot: spot(0, 0, 2, 20_000), ground: cells([(-1, 3), (0, 3)]) }
}

test "among spots that are as near, the file's first row is taken" {
  rows = [
    `South,,"LINESTRING (5 5, 25 5)"`,
    `North,,"LINESTRING (5 42.3, 95 42.3)"`,
    `South,,"LINESTRING (5 27.9, 95 27.9)"`,
  ]
  expect join_at(45.0, 35.1, rows)?.spot == spot(1, 0, 4, 40_000)
  expect join_at(45.0, 35.099, rows)?.spot == spot(0, 1, 4, 40_000)
}

test "among spots that are as near on one row, the first along it is taken" {
  (wkt, expected) = each(
    ("LINESTRING (5 41, 95 41, 95 29, 5 29)", spot(0, 0, 4, 40_000)),
    ("LINESTRING (95 29, 5 29, 5 41, 95 41)", spot(0, 0, 5, 50_000)),
    ("MULTILINESTRING ((5 5, 9 5), (95 41, 5 41), (5 29, 95 29))", spot(0, 1, 5, 50_000)),
  )
  expect join_at(45.0, 35.0, ["Loop,,\"{wkt}\""])?.spot == expected
}

test "a spot on a cell's edge is in the same cell as any other point there" {
  (west, column) = (each(0..10), each(2..9))
  expect join_at(F64(10 * column), 33.0, ["Lane,,\"LINESTRING (0.{west} 27, 97.3 27)\""]) == Join {
    spot: spot(0, 0, Size(column), 10_000 * column - 100 * west),
    ground: cells([(column, 2), (column, 3)]),
  }
}

test "a join crosses each cell on its way, and both sides of a corner" {
  expect join_at(82.0, 25.0, [lane], 2.0)?.ground
    == cells([(37, 17), (38, 17), (39, 17), (40, 17), (41, 17)])
  expect join_at(81.0, 32.0, [`Lane,,"LINESTRING (15 25, 77 27)"`])?.ground
    == cells([(7, 2), (8, 2), (7, 3)])
  expect join_at(82.0, 32.0, [`Lane,,"LINESTRING (15 25, 77 27)"`])?.ground
    == cells([(7, 2), (8, 2), (7, 3), (8, 3)])
}

test "a point on a corner that its path only grazes is joined to it" {
  expect join_at(18.0, 36.0, [`Lane,,"LINESTRING (1 24, 35 48)"`], 3.0)?.ground
    == cells([(5, 8), (6, 8)])
}

test "a join that ends on a corner doesn't cross the cells beyond it" {
  expect join_at(11.0, 31.0, [`Lane,,"LINESTRING (19 37, 15 9)"`], 6.0)?.ground
    == cells([(1, 4), (2, 4), (3, 4)])
}

// In whole meters, so that ties, edges and corners are common. Some are off the grid.
fn some_dot(edit rng: Rng) -> Dot { Dot { x: rng.between(-5, 65), y: rng.between(-5, 65) } }

fn check_drawn_joins(seed: u32) {
  var rng = random.new(seed)
  meters = rng.choice([1, 2, 3, 4, 6, 10, 15, 30]) else panic("it has some")
  side = Size(60 / meters)
  frame = Frame { west: 0.0, south: 0.0, cell_size: F64(meters), width: side, height: side }
  lines = List.filled_by(1 + rng.below(4), _ => {
    List.filled_by(2 + rng.below(3), _ => some_dot(edit rng))
  })

  rows = List.filled_by(lines.size, i => {
    "Path {i},,\"LINESTRING ({lines[i].map(dot => "{dot.x} {60 - dot.y}").join(", ")})\""
  })

  paths = parse_paths("name,height,wkt\n{rows.join("\n")}", frame)
  traced = trace_paths(frame, paths)
  for _ in 0..30 {
    dot = some_dot(edit rng)
    point = frame.locate(Point { x: F64(dot.x), y: F64(60 - dot.y) })
    home = frame.cell_at(point)
    is_apart = frame.has(home) and paths.all(path => not path.sections[0].cells.has(home))
    expected = if is_apart { landing(dot, lines, Scale { units: meters, meters }) } else { none }
    found = find(point, traced)
    expect found?.spot.path == expected?.line

    (join, wanted) = (found else continue, expected else continue)
    cell = paths[join.spot.path].sections[0].cells[join.spot.position]
    if not frame.has(cell) and not frame.has(wanted.cell) { continue }  // All that's unknown alike.
    expect join.ground.has(home) and join.ground.has(cell)
    if wanted.is_on_corner and cell != wanted.cell {
      // Rounding decides on which side of the corner a path is traced, and the spot is on that
      // side.
      at_corner = cells_around(wanted.cell, 1)
      expect at_corner.has(cell)
      expect join.ground.filter(each => not at_corner.has(each))
        == wanted.ground.filter(each => not at_corner.has(each))
    } else {
      expect (cell, join.ground) == (wanted.cell, wanted.ground)
    }
  }
}

test "joins to slanting paths match the slow model" (seed: u32) { check_drawn_joins(seed) }

// Few drawings have a spot where its path is traced on the far side of a corner. These do.
test "joins to a spot on a corner match the slow model" {
  check_drawn_joins(each(4_048_484_032, 2_912_110_013, 3_823_857_364))
}
