// Keeps the grid from sealing a sluice or a breach. At a bend or beside a spur, every cell on one
// side of it can be the bank's, so it opens those too.
import graph
import ./floodplain { Embankment, Opening }
import ./grid { Cell, cells_around }
import ./tracing { Tracing }
import ./units { Height }

// This leaves a way through at any bend of 60 degrees or wider.
const opened_cells = 2

// Any row is taken as a sluice wherever it joins one that may be higher. It opens the rows that are
// joined to it nearby, directly or through others, so a separate bank behind it still holds.
pub fn openings(banks: [Embankment], tracing: Tracing) -> List<Opening> {
  joints = joints_of(tracing)
  var found = List<Opening>()
  for cell, here in joints {
    for joint in here {
      crest = banks[joint.row].crest
      if not may_be_below(crest, banks[joint.other].crest) { continue }
      around = cells_around(cell, opened_cells).filter(each => tracing.frame.has(each))
      nearby = around.flat_map(each => joints.get(each) else [])
      joined = graph.reachable([joint.row], row => {
        nearby.filter(each => each.row == row).map(each => each.other)
      })

      cells =
        around.filter(each => tracing.visits_to(each).any(visit => joined.has(visit.line.owner)))
      found.push(Opening { crest, cells })
    }
  }

  found
}

fn may_be_below(crest: Height?, other: Height?) -> Bool {
  if crest is some(low) and other is some(high) { low < high } else { true }
}

data Joint { row: Size, other: Size }

// Returns, for each cell of the grid, the rows in it that share it with another or meet another.
fn joints_of(tracing: Tracing) -> Map<Cell, List<Joint>> {
  var joints = Map<Cell, List<Joint>>()
  for visit in tracing.visits {
    (row, cell) = (visit.line.owner, visit.cell)
    if not tracing.frame.has(cell) { continue }
    met = tracing.pieces_at(visit.pieces)
      .flat_map(piece => tracing.meeting(piece.segment, other => other.line.owner != row))
    for line in tracing.visits_to(cell).map(each => each.line) + met.map(piece => piece.line) {
      other = line.owner
      if other != row {
        joints.get_or_insert(cell, []).push_unique(Joint { row, other })
      }
    }
  }

  joints
}
