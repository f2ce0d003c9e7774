// Writes the lowest reading at which water can reach each cell, as an Esri ASCII grid.
import ./floodplain { Floodplain }
import ./grid { Cell }
import ./survey { Survey }
import ./units { in_meters }

pub const file_name = "thresholds.asc"

// Both are outside the range of a Reading.
const unknown_mark = "-9999"
const dry_mark = "9999"

pub fn write<E>(survey: Survey, floodplain: Floodplain, add: fn([u8]) fails E) {
  frame = survey.frame
  add(
    "ncols {frame.width}\nnrows {frame.height}\nxllcorner {frame.west}\nyllcorner {frame.south}\n"
  )
  add("cellsize {frame.cell_size}\nNODATA_value {unknown_mark}\n")
  for row in 0..frame.height {
    for column in 0..frame.width {
      match floodplain.ground_outlook(Cell { column, row }).earliest {
        :unknown => add(unknown_mark)
        :already => add(in_meters(survey.lowest_reading()))
        :at(reading) => add(in_meters(reading))
        :beyond => add(dry_mark)
      }

      add(if column + 1 < frame.width { " " } else { "\n" })
    }
  }
}
