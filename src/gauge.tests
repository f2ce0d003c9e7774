fn relation_of(rows: [(Reading, Height)]) -> Relation {
  Relation(rows.map(((reading, level)) => Row { reading, level }))
}

test "a threshold between two rows rounds down" {
  relation = relation_of([(800, 7000), (900, 10_000)])
  expect relation.onset(7029) == :at(800)
  expect relation.onset(7030) == :at(801)
  expect relation.onset(9999) == :at(899)
  expect relation.onset(10_000) == :at(900)
}

test "a threshold below zero rounds down too" {
  expect relation_of([(-100, 0), (100, 2000)]).onset(995) == :at(-1)
}

test "nothing is guessed outside the table" {
  relation = relation_of([(800, 7000), (900, 8000)])
  expect relation.onset(each(-5000, 7000)) == :already
  expect relation.onset(8001) == :beyond
}

test "where the level stands still, its first reading counts" {
  expect relation_of([(0, 0), (100, 500), (200, 500), (300, 900)]).onset(500) == :at(100)
}

test "a table that doesn't rise is refused" {
  expect relation_of([(800, 7000)]) fails :too_few_rows
  expect relation_of([(800, 7000), (800, 8000)]) fails :reading_not_higher(1)
  expect relation_of([(800, 7000), (900, 8000), (950, 7999)]) fails :level_falls(2)
}

// This is asked for every cell of the grid, so reading through the table would take too long.
test "a long table is quick to look up" {
  relation = Relation(List.filled_by(500_000, i => Row { reading: i, level: 10 * i }))
  for reading in 0..499_999 { expect relation.onset(10 * reading + 5) == :at(reading) }
}
