import ./frame { Frame, Point }
import ./segment { distance, separation }
import ./tracing { lines_of }

const square = Frame { west: 0.0, south: 0.0, cell_size: 4.0, width: 7, height: 7 }

// In whole meters, so that many are on edges and corners, or just 1 m apart. Some are off the grid.
type Meters = Int where -6 <= it <= 34

test "two lines have a junction just if they come within 1 m, and only where they do" (
  lines: [[(Meters, Meters); 3]; 2],
) {
  [first, second] = lines.map(corners => corners.map(((x, y)) => Point {
    x: F64(x) / 4.0,
    y: F64(y) / 4.0,
  })) else panic("there are two")

  junctions = find(Tracing(square, lines_of(square, [[first, second]])), [])
  for Junction { a, b, .. } in junctions {
    expect 4.0 * distance(a.point, b.point) < 1.00001
    expect [a, b].all(mark => mark.piece.segment.distance_to(mark.point) < 1e-9)
  }

  do_meet = [(0, 0), (0, 1), (1, 0), (1, 1)].any(((i, k)) => {
    a = Segment { from: first[i], to: first[i + 1] }
    4.0 * separation(a, Segment { from: second[k], to: second[k + 1] }) <= 1.000001
  })

  expect junctions.any(junction => junction.a.piece.line != junction.b.piece.line) == do_meet
}
