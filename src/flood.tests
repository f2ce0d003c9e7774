fn sills_of(rows: [List<Level>]) -> Grid<Level> {
  var sills = Grid.filled(rows[0].size, rows.size, unreachable)
  for row, values in rows {
    for column, value in values { sills.set(Cell { column, row }, value) }
  }

  sills
}

const corner = Cell { column: 0, row: 0 }

test "a hollow stays dry until water tops the ridge before it" {
  expect arrivals(sills_of([[1, 2, 7, 0, 3]]), [corner]).rows == [[bottomless, 1, 2, 7, 7]]
}

test "water takes the long way round if that's lower" {
  sills = sills_of([[1, 9, 0], [2, 9, 3], [2, 4, 3]])
  expect arrivals(sills, [corner]).at(Cell { column: 2, row: 0 }) == 4
}

test "water passes between two corners" {
  sills = sills_of([[1, 9, 9], [9, 2, 9], [9, 9, 0]])
  expect arrivals(sills, [corner]).at(Cell { column: 2, row: 2 }) == 2
}

test "no water comes through a wall, or from no river" {
  expect arrivals(sills_of([[1, unreachable, 0]]), [corner]).rows == [[bottomless, 1, unreachable]]
  expect arrivals(sills_of([[1, 2]]), []).rows == [[unreachable, unreachable]]
}
