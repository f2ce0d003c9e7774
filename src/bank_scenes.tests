// Water gets through a bank at its sluice's crest, and not sooner, however the grid lies.
import random { Rng }
import ./frame { Point }
import ./outlook { Outlook }
import ./sample { Plot, first_card }
import ./scenes { Row, Scene, at, some_number, toward }

fn some_scene(edit rng: Rng) -> Scene {
  cell_size = [2, 10, 30][rng.below(3)]
  Scene(edit rng, cell_size, 7 * cell_size)
}

// The river is north or south of the origin, and a house is on the other side.
fn house_behind(edit rng: Rng, scene: Scene, banks: List<Row>) -> Outlook {
  north = F64(scene.cell_size) * [-7.0, 7.0][rng.below(2)]
  plot = Plot {
    ..scene.plot(),
    rivers: "River,POINT ({scene.position(at(0.0, north), " ")})",
    embankments: scene.rows(edit rng, banks),
    landmarks: "Para,House,{scene.position(at(0.0, -north))},,",
  }

  first_card(plot.files()).places[0].outlook
}

// It runs off the grid. Its first few meters may have their own row, and it may have a spur there.
fn some_bank(edit rng: Rng, scene: Scene, start: Point, degrees: F64, spur: F64) -> List<Row> {
  (joint, end) = (toward(start, degrees, 8.0 * rng.float()), toward(start, degrees, 1000.0))
  var rows: List<Row> = if rng.chance(0.5) {
    [Row("Bank", "13", [start, end])]
  } else {
    [Row("Wall", "13", [start, joint]), Row("Bank", "13", [joint, end])]
  }

  if rng.chance(0.4) {
    rows.push(Row("Spur", "13", [joint, toward(joint, spur, 2.0 * F64(scene.cell_size))]))
  }

  rows
}

test "a sluice lets water in at its crest, at any bend of 60 degrees or wider" (seed: u32) {
  var rng = random.new(seed)
  scene = some_scene(edit rng)
  turn = [0.0, 45.0, 60.0, 60.0 * rng.float()][rng.below(4)]
  half = some_number(edit rng, 0.2, [3.0, F64(scene.cell_size)][rng.below(2)])

  // It's drawn through the bank, or else along it, where the banks may stop just short.
  (sluice, width, short) = if rng.chance(0.3) {
    ([at(0.0, -half), at(0.0, half)], 0.0, 0.0)
  } else {
    ([at(-half, 0.0), at(half, 0.0)], half, [0.0, 0.99][rng.below(2)])
  }

  (crest, expected) = if rng.chance(0.7) {
    ("9.5", Outlook { earliest: :at(950), latest: :at(950) })
  } else {
    ("unknown", Outlook { earliest: :at(900), latest: :at(1300) })
  }

  var banks: List<Row> = [Row("Sluice", crest, sluice)]
  for (x, degrees, spur) in [(width, turn, turn - 90.0), (-width, 180.0 - turn, 270.0 - turn)] {
    banks.append(some_bank(edit rng, scene, toward(at(x, 0.0), degrees, short), degrees, spur))
  }

  // The grid may show the gap where a bank stops short, and then water needs no sluice.
  walled_up = banks.map(row => Row { ..row, height: "13" })
  if short > 0.0 and house_behind(edit rng, scene, walled_up).latest == :at(900) { return }
  expect house_behind(edit rng, scene, banks) == expected
}

test "a sluice or a low bank doesn't open a separate bank behind it" (seed: u32) {
  var rng = random.new(seed)
  scene = some_scene(edit rng)

  // Any nearer, and they could share a cell.
  apart = some_number(edit rng, 1.5, 4.0) * F64(scene.cell_size)
  banks: List<Row> = [
    Row("Low bank", "10", [at(-1000.0, 0.0), at(1000.0, 0.0)]),
    Row("Sluice", ["9.5", "unknown"][rng.below(2)], [at(-2.0, 0.0), at(2.0, 0.0)]),
    Row("High bank", "13", [at(-1000.0, apart), at(1000.0, apart)]),
  ]
  expect house_behind(edit rng, scene, banks) == Outlook { earliest: :at(1300), latest: :at(1300) }
}
