// Small terrains for tests, drawn as text.
import ./floodplain { Stretch, Terrain }
import ./gauge { Relation, Row }
import ./grid { Cell, Grid }
import ./units { Height }

// A river whose level is `offset` meters above a gauge that runs from 1 m to 8 m.
pub fn relation_above_gauge(offset: Int) -> Relation {
  Relation([1, 8].map(meters => Row {
    reading: 100 * meters,
    level: 1000 * (meters + offset),
  })) catch _ {
    panic("it rises")
  }
}

// A digit is a height in meters, and ? is unknown. The river A is level with the gauge, and B is
// 2 m below it.
pub fn sketch(rows: [Str]) -> Terrain {
  var heights = Grid.filled<Height?>(rows[0].size, rows.size, none)
  var stretches: List<Stretch> = [
    Stretch { name: "A", relation: relation_above_gauge(0), cells: [] },
    Stretch { name: "B", relation: relation_above_gauge(-2), cells: [] },
  ]
  for row, line in rows {
    for column, mark in line.bytes {
      cell = Cell { column, row }
      if mark.to_digit(10) is some(meters) { heights.set(cell, 1000 * Int(meters)) }
      if mark is 'A' | 'B' { stretches[Int(mark - 'A')].cells.push(cell) }
    }
  }

  Terrain { heights, stretches, embankments: [], openings: [], roadbeds: [] }
}
