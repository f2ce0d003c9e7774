// The water on a village's maps, in blocks that are large enough to print.
import ./floodplain { Floodplain }
import ./grid { Cell }
import ./outlook { Outlook, State, worst }
import ./units { Reading }
import ./window { Window }

// More than this can't be told apart on a small map, and would only make the file large.
const max_blocks_across = 150

// A block shows the worst of its cells, so a small wet or unknown patch is never lost.
data Block { is_river: Bool, outlook: Outlook }

pub type WaterLayer { window: Window, cells_across: Int, blocks: List<List<Block>> }

pub type Shade = river | land(State)

// Blocks in a row that have one shade. It's measured in cells of the grid.
pub data Strip { shade: Shade, west: Int, north: Int, width: Int, height: Int }

pub fn WaterLayer.new(
  floodplain: Floodplain,
  window: Window,
  max_across: Int = max_blocks_across,
) -> WaterLayer {
  size = max(window.width, window.height).ceil_div(max_across)
  blocks = List.filled_by(window.height.ceil_div(size), down => {
    List.filled_by(window.width.ceil_div(size), across => {
      var cells = List<Cell>()
      for row in down * size..min((down + 1) * size, window.height) {
        for column in across * size..min((across + 1) * size, window.width) {
          cells.push(Cell { column: window.west + column, row: window.north + row })
        }
      }

      Block {
        is_river: cells.any(cell => floodplain.is_river_at(cell)),
        outlook: worst(cells.map(cell => floodplain.ground_outlook(cell))),
      }
    })
  })

  WaterLayer { window, cells_across: size, blocks }
}

pub fn WaterLayer.strips(self, reading: Reading) -> List<Strip> {
  var strips = List<Strip>()
  for down, row in @blocks {
    for across, block in row {
      shade: Shade = if block.is_river { :river } else { :land(block.outlook.state_at(reading)) }
      if across > 0 and strips[strips.size - 1].shade == shade {
        strips[strips.size - 1].width += @cells_across
      } else {
        (west, north) =
          (@window.west + across * @cells_across, @window.north + down * @cells_across)
        strips.push(Strip { shade, west, north, width: @cells_across, height: @cells_across })
      }
    }
  }

  strips
}
