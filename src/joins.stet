// Joins a village or a shelter to a path that's a few steps away. All points are located by the
// frame.
import ./frame { Frame, Point, center_of }
import ./grid { Cell, cells_around }
import ./places { Footpath, Village }
import ./raster
import ./routes { Approach, Spot }
import ./segment { Segment, distance }
import ./tracing { Tracing }

const max_join_meters = 8.0

// A join isn't a path, so nobody else can use it. `ground` has the cells that it crosses, including
// the point's and the spot's.
pub data Join { spot: Spot, ground: List<Cell> }

// Gives a join to each village and each shelter that should have one.
pub fn add_joins(edit villages: List<Village>, frame: Frame, paths: [Footpath]) {
  claim every village in villages { is_joined_only_if_apart(village, frame, paths) }

  joiner = Joiner(frame, paths)
  for edit village in villages {
    village.join = joiner.join(village.start)
    for edit landmark in village.landmarks {
      landmark.join = if landmark.is_shelter { joiner.join(landmark.point) } else { none }
    }
  }
}

pub fn add_approaches(edit villages: List<Village>, paths: Tracing) {
  for edit village in villages {
    village.approaches = approaches_to(village.start, paths)
    for edit landmark in village.landmarks {
      if landmark.is_shelter { landmark.approaches = approaches_to(landmark.point, paths) }
    }
  }
}

fn approaches_to(point: Point, paths: Tracing) -> List<Approach> {
  paths.beside(point).map(mark => Approach {
    spot: paths.spot_of(mark),
    length: paths.frame.millimeters(distance(point, mark.point)),
  })
}

// Returns every spot at which a route may start or end.
pub fn ends_of(villages: [Village]) -> List<Spot> {
  villages.flat_map(village => {
    spots_of(village.join, village.approaches)
      + village.landmarks.flat_map(landmark => spots_of(landmark.join, landmark.approaches))
  })
}

fn spots_of(join: Join?, approaches: [Approach]) -> List<Spot> {
  if join is some(joined) { [joined.spot] } else { approaches.map(approach => approach.spot) }
}

// Whether a point is on the grid, with no path in its cell.
spec fn is_apart(point: Point, frame: Frame, paths: [Footpath]) -> Bool {
  frame.has(frame.cell_at(point)) and every path in paths {
    every section in path.sections { not section.cells.has(frame.cell_at(point)) }
  }
}

pub spec fn is_joined_only_if_apart(village: Village, frame: Frame, paths: [Footpath]) -> Bool {
  (village.join is none or is_apart(village.start, frame, paths))
    and every landmark in village.landmarks {
      landmark.join is none or is_apart(landmark.point, frame, paths)
    }
}

// A straight piece of a section. `first` and `last` are positions among the section's cells, and
// `start` is the length of the section before it.
data Leg {
  line: Segment,
  row: Size,
  path: Size,
  section: Size,
  first: Size,
  last: Size,
  start: F64,
}

// The legs are filed by square blocks of cells. A block is wider than a join is long, so a search
// takes nine of them, whatever the cell size.
type Joiner {
  frame: Frame,
  paths: [Footpath],
  path_cells: Set<Cell>,
  block_size: Int,
  legs: List<Leg> = [],
  legs_in: Map<Cell, List<Size>> = Map(),
}
  claim every path in @paths {
    every section in path.sections {
      every cell in section.cells { @path_cells.has(cell) }
    }
  }

fn Joiner.new(frame: Frame, paths: [Footpath]) -> Joiner {
  claim identical(result.frame, frame) and identical(result.paths, paths)

  var joiner = Joiner {
    frame,
    paths,
    path_cells: Set.of(paths.flat_map(path => path.sections.flat_map(section => section.cells))),
    block_size: 1 + (reach(frame).ceil().to_int() else panic("a cell has a size")),
  }

  for path, footpath in paths {
    for section in 0..footpath.sections.size { joiner.add_legs(path, section) }
  }

  joiner
}

// In cell widths.
fn reach(frame: Frame) -> F64 { max_join_meters / frame.cell_size + frame.rounding() }

fn Joiner.block_of(self, cell: Cell) -> Cell {
  Cell { column: cell.column.floor_div(@block_size), row: cell.row.floor_div(@block_size) }
}

fn Joiner.add_legs(edit self, path: Size, section: Size) {
  drawn = @paths[path].sections[section]
  var first: Size = 0, start = 0.0
  for i in 1..drawn.points.size {
    cells = raster.trace_line(@frame, drawn.points[i - 1..i + 1])
    for block in Set.of(cells.map(cell => @block_of(cell))) {
      @legs_in.get_or_insert(block, []).push(@legs.size)
    }

    // Each leg starts in the cell where the one before it ends.
    last = Size(first + cells.size - 1)
    line = Segment { from: drawn.points[i - 1], to: drawn.points[i] }
    @legs.push(Leg { line, row: drawn.row, path, section, first, last, start })
    first = last
    start += line.length()
  }
}

// Returns none if the point is off the grid, has a path in its cell, or has none within reach.
fn Joiner.join(self, point: Point) -> Join? {
  claim result is none or is_apart(point, @frame, @paths)

  home = @frame.cell_at(point)
  if not @frame.has(home) or @path_cells.has(home) { return none }
  leg = try @nearest_leg(point)
  foot = leg.line.nearest_to(point)

  // A spot on a cell's edge belongs to the cell east or south of it, however it was rounded.
  inside = Point { x: foot.x + @frame.rounding(), y: foot.y + @frame.rounding() }
  cells = @paths[leg.path].sections[leg.section].cells[leg.first..leg.last + 1]
  index = cells.find_min_by(cell => distance(center_of(cell), inside)) else panic("it has a cell")
  along = @frame.millimeters(leg.start + distance(leg.line.from, foot))
  Join {
    spot: Spot { path: leg.path, section: leg.section, position: leg.first + index, along },
    ground: @cells_on_way(Segment { from: point, to: foot }, home, cells[index]),
  }
}

// Among legs that are as near, returns the first row's, and then the first along it.
fn Joiner.nearest_leg(self, point: Point) -> Leg? {
  near = cells_around(@block_of(@frame.cell_at(point)), 1)
    .flat_map(block => @legs_in.get(block) else [])
    .map(id => (id, @legs[id].line.distance_to(point)))
  (_, least) = try near.min_by(((_, away)) => away)
  if least > reach(@frame) { return none }
  (nearest, _) = try near
    .filter(((_, away)) => away <= least + @frame.rounding())
    .min_by(((id, _)) => (@legs[id].row, id))
  @legs[nearest]
}

// Returns the cells that a line touches, from `first` to `last`. Unlike a traced line's, they
// include both sides of a corner, so that rounding doesn't pick one.
fn Joiner.cells_on_way(self, line: Segment, first: Cell, last: Cell) -> List<Cell> {
  var cells = List<Cell>()
  for row in min(first.row, last.row)..=max(first.row, last.row) {
    for column in min(first.column, last.column)..=max(first.column, last.column) {
      cell = Cell { column, row }
      if line.aims_at(center_of(cell), 0.5 + @frame.rounding()) { cells.push(cell) }
    }
  }

  cells
}
