# Notes

## Open questions
None.

## Rules that must always hold
1. A card never says that a place floods later than water can reach it, by the rules here and in
   README.md. That includes water through a listed sluice or breach, within README.md's limits.
2. Low ground floods only when water has a connected way in.
3. Anything that's wet at one reading stays wet at higher ones.
4. Thresholds round down to whole centimeters.
5. A place or path with unknown height is never shown as dry.
6. Nobody is sent along a way that's under water, at any bridge, washed-out piece or join. A card's
   way is dry at every reading below the cut-off. The bulletin's is dry at every moment before
   `leave_by` plus the lead, or throughout for `open`.
7. Nothing floods later because a path is listed, or a stretch that touches no other, or because a
   bank is opened around a sluice.
8. The bulletin never names a shelter to go to that may itself go under during the forecast.
9. Every village has exactly one row in the bulletin.
10. A join serves only its own village or shelter, and only one with no path in its cell. It never
    links one path to another, and changes no place's or path's threshold.

## Other rules
- Water that's exactly level with something covers it, and it passes cells' corners as well as sides.
- Water keeps its stretch's level however far it spreads, so ground that's well downstream of the
  spill is shown flooding early.
- Any water cuts a path. There's no wading depth.
- Levels run in a straight line between the gauge table's rows. Outside the table nothing is
  guessed: a card says "or lower" or "Dry up to", and `--map` is refused.
- The table's readings are whole centimeters. Heights round down to millimeters, and levels round up.
  A number with more than 15 digits is first taken as the nearest float, so the 10.199999999999999289
  that a GIS writes is 10.2.
- A height or reading more than 9,000 m from zero is refused, and so are cells under 1 cm, which
  mean that the grid is in degrees.
- Stretches whose cells overlap or touch, by side or corner, directly or through other stretches,
  are one river. Water stops at its own river's other stretches, since each has its own level. It
  crosses any other river's cells freely, whatever their ground or crest, and keeps its level.
- The grid's south and east edges are off it, so a path that ends exactly on one is unknown.
- Where two parts of one MULTIPOLYGON overlap, the overlap is land. Give them a row each.
- Unknown ground is taken to let water through, and so is an unknown crest, which may be a breach.
  If that makes a threshold earlier, the card says so, and gives the later one too.
  A shelter's cut-off is always the earlier one, and has no such note.
- Where a path's own height is below the known ground, or the ground is unknown, water is sure to
  cross that cell at the path's height. The ground keeps its height. A path never holds water back,
  and one marked unknown changes nothing. Nor does any path in an embankment's or a river's cells.
- A crest replaces the grid's height as a barrier. Where embankments share a cell, the lowest counts.
- An embankment row joins another where they share a cell or come within 1 m. If its crest is the
  lower, or either is unknown, it's a sluice there. For two cells around, water then crosses every
  row that's joined to it in those cells, directly or through others, at the sluice's crest. Their
  ground keeps its height, and a separate bank still holds.
- An embankment doesn't raise or protect what's in its own cells, which flood from either side. A
  crest that's below the ground lowers the ground there, and an unknown one makes it unknown.
- An embankment is open wherever it shares a cell with a river, and the run warns of it.
- An embankment that's wholly off the grid is left out, and the run warns of it.
- An embankment row gets one warning if it ends in a cell with a higher crest, and its own is more
  than 0.5 m below the known ground there. An unknown crest counts as lower than any height. Both
  ends of each part of a MULTILINESTRING count, and the first such end is named. No card changes.
  A row that crosses the crest and stops on the bank's slope gets no warning.
- A gap that the grid closes changes no card, since it may be a slip in drawing, but the run warns:
  - Lines meet where they come within 1 m, inclusive. Each part of a MULTILINESTRING is a line.
  - An end is loose if it's on the grid and meets no other line of its file. It gets one warning if
    another path is in its cell, or another embankment is in that cell or one on the grid that
    touches it. A line that ends where it starts has one end.
  - A gap whose ends each meet a third line has no loose end, and gets no warning.
  - A line that this one meets within three cell widths of the end is ignored, as an overshoot.
    That's measured straight from the end, and both lines have to be within it where they meet.
  - A line that goes further than that from its end counts from there on as another line.
  - The warning gives the end's place to the meter, and names the nearest such line, or the file's
    first among equals.
- A place or path that's off the grid, or in a river's cell with no height of its own, is unknown.
- Among places and paths, what's unknown is listed first, and ties keep the file's order.
- Shelters are listed with the longest-lasting first, so one that's unknown or has no path is last.
- A card lists every path that crosses its maps. A path goes under when any part does, even off the map.
- A shelter is cut off when the longest-lasting route goes under, or the shelter itself does. Routes
  start at the village's join, or at the nearest spot of any path in its cell, and end likewise.
- Among routes whose paths last as long, the card names the shortest along the lines as drawn. The
  steps to a path, or between two, count too, and a change of name counts as half a cell width.
- The card names the route whose paths last longest, even if a join or the shelter goes under first.
- A route changes between two lines where they come within 1 m, even across a cell's edge or off the
  grid. It also crosses each gap that gets a warning, from the loose end to the line that's named.
- A path's line that stays within 1 m of others for its whole length is drawn over them. It counts
  against a route that goes along any of the part beside it, but not one that turns off at its end:
  - It's over any line that it's wholly within 1 m of, even if it lies straight across that.
  - Otherwise, it isn't over one that it's near for just 2 m or less.
  - Where it's over one line, it isn't also over a shorter one that lies wholly on it, as a bridge
    does. Nor is it over one that crosses or forks at more than 10 degrees to both, and is near for
    no more than 11.5 m.
  - Where two lines each stay within 1 m of others throughout, the lower counts. So a bridge carries
    a route only if its lower lane runs on for more than 2 m beyond it, clear of other paths.
- A village or a shelter that's on the grid, with no path in its cell, is joined to the nearest spot
  on any path, if that's 8 m away or less:
  - That's measured straight to the line as it's drawn, even off the grid. Among spots that are as
    near, to a micrometer, it's the first row of paths.csv, and then the first along it.
  - The join serves that village or shelter alone. Its routes start or end on that spot's own
    section, even if another in the same cell lasts longer, and change sections as usual.
  - The shelter is also cut off when the ground goes under in any cell that the join crosses, even
    at a corner, and its cut-off is unknown if that ground is. The point's own cell counts, and so
    does the spot's. The card blames that ground only if it goes before the paths and the shelter.
  - A join isn't drawn, listed or named in a route, and moves no marker.
- A shelter whose cut-off is unknown gets no reading, and its marker says unknown even where its
  only path is shown as cut.
- If every route has a part of unknown height, the card names the one whose other parts last longest.
- A section that lies wholly within one cell, such as a footbridge, counts as part of every route
  that starts, ends or changes sections in that cell. It doesn't count at a change between two lines
  that meet, unless they meet within that cell and share none that touches it.
- A survey's file can't be a link to another folder. No two columns of a file may have one heading,
  even if they're ignored.
- A card's own words are English. Names are printed as they're written, in any script.
- A large map is drawn in blocks, and each shows the worst of its cells.
- Each file is replaced whole. A card from an earlier run is never removed, but it gets a warning.
- In the bulletin, a shelter's cut-off is the card's, so it's never above the shelter's own threshold.
  "Or lower" is higher than "Unknown", and "the survey's first" is the first in landmarks.csv.
- A shelter that's cut off within the forecast's first minute is `cut off`, and not `leave`.
- A forecast's time has every digit and one space, and no seconds. Midnight is 00:00, never 24:00.
  Every day has 24 hours.
- The forecast is read after the survey and `--map` are checked, so their mistakes are reported first.
- If the bulletin can't be printed, the exit code is 3, and the cards stay written.
