# Notes

## Open questions
None.

## Rules that must always hold
1. A card never says that a place floods later than water can reach it, by the rules here and in
   README.md. That includes water through a listed sluice or breach, within README.md's limits.
2. Low ground floods only when water has a connected way in.
3. Anything that's wet at one reading stays wet at higher ones.
4. Thresholds round down to whole centimeters.
5. A place or path with unknown height is never shown as dry.
6. Nobody is sent along a way that's under water, at any bridge, washed-out piece or join. A card's
   way is dry at every reading below the cut-off. The bulletin's is dry at every moment before
   `leave_by` plus the lead, or throughout for `open`.
7. Nothing floods later because a path is listed, or a stretch that touches no other, or because a
   bank is opened around a sluice.
8. The bulletin never names a shelter to go to that may itself go under during the forecast.
9. Every village has exactly one row in the bulletin.
10. A join serves only its own village or shelter, and only one with no path in its cell. It never
    links one path to another, and changes no place's or path's threshold.

## Other rules
README.md gives the main ones, and says what its words mean. These are the rest.

### Reading and writing
- The gauge table's readings are whole centimeters. Heights round down to millimeters, and levels round
  up. A number with more than 15 digits is first taken as the nearest float, so the
  10.199999999999999289 that a GIS writes is 10.2.
- A height or reading more than 9,000 m from zero is refused, and so are cells under 1 cm, which
  mean that the grid is in degrees.
- A survey's file can't be a link to another folder. No two columns of a file may have one heading,
  even if they're ignored.
- A forecast's time has every digit and one space, and no seconds. Midnight is 00:00, never 24:00.
  Every day has 24 hours.
- The forecast is read after the survey and `--map` are checked, so their mistakes are reported first.
- A card from an earlier run is never removed, but it gets a warning.
- If the bulletin can't be printed, the exit code is 3, and the cards stay written.

### Water
- Water that's exactly level with something covers it, and it passes cells' corners as well as sides.
  Any water cuts a path. There's no wading depth.
- Water keeps its stretch's level however far it spreads, so ground that's well downstream of the
  spill is shown flooding early.
- Levels run in a straight line between the gauge table's rows. Outside the table nothing is
  guessed: a card says "or lower" or "Dry up to", and `--map` is refused.
- Stretches are one river even if they touch only at a corner, or through other stretches. Water
  crosses any other river's cells freely, whatever their ground or crest, and keeps its level.
- The grid's south and east edges are off it, so a path that ends exactly on one is unknown.
- If unknown ground or an unknown crest makes a threshold earlier, the card says so, and gives the
  later one too. A shelter's cut-off is always the earlier one, and has no such note.
- Where a path's own height is below the known ground, or the ground is unknown, water is sure to
  cross that cell at the path's height. The ground keeps its height. A path never holds water back,
  and one marked unknown changes nothing. Nor does any path in a bank's or a river's cells.

### Banks
- A crest replaces the grid's height as a barrier. Where banks share a cell, the lowest counts.
- A bank doesn't raise or protect what's in its own cells, which flood from either side. A crest
  that's below the ground lowers the ground there, and an unknown one makes it unknown.
- A bank's row is linked to another where they share a cell or come within 1 m. If its crest is the
  lower, or either is unknown, it's a sluice there. For two cells around, water then crosses every
  row that's linked to it in those cells, directly or through others, at the sluice's crest. Their
  ground keeps its height, and a separate bank still holds.
- A bank is open wherever it shares a cell with a river, and is left out if it's wholly off the grid.
  The run warns of each.
- A row that ends deep in a higher crest's cell gets one warning, which names the first such end. Both
  ends of each part of a MULTILINESTRING count. The ground there has to be known, and an unknown crest
  counts as lower than any height.

### Gaps
- Lines meet where they come within 1 m, inclusive. Each part of a MULTILINESTRING is a line.
- An end is loose if it's on the grid and meets no other line of its file. It gets one warning if
  another path is in its cell, or another bank is in that cell or one on the grid that touches it. A
  line that ends where it starts has one end.
- A line that this one meets within three cell widths of the end is ignored, as an overshoot.
  That's measured straight from the end, and both lines have to be within it where they meet.
- A line that goes further than that from its end counts from there on as another line.
- The warning gives the end's place to the meter, and names the nearest such line, or the file's
  first among equals. A route crosses the gap from the loose end to the path that's named.

### Routes
- The card names the route whose paths last longest, even if a join or the shelter goes under first.
  If every route has a part of unknown height, it names the one whose other parts last longest.
- In a route's length, the steps to a path or between two count too, and a change of name counts as
  half a cell width.
- Paths that come within 1 m have a junction even across a cell's edge, or off the grid.
- A section that lies wholly within one cell, such as a footbridge, counts as part of every route
  that starts, ends or changes sections in that cell. It doesn't count at a change between two lines
  that meet, unless they meet within that cell and share none that touches it.
- A path's line that stays within 1 m of others for its whole length is drawn over them. It counts
  against a route that goes along any of the part beside it, but not one that turns off at its end:
  - It's over any line that it's wholly within 1 m of, even if it lies straight across that.
  - Otherwise, it isn't over one that it's near for just 2 m or less.
  - Where it's over one line, it isn't also over a shorter one that lies wholly on it, as a bridge
    does. Nor is it over one that crosses or forks at more than 10 degrees to both, and is near for
    no more than 11.5 m.
  - Where two lines each stay within 1 m of others throughout, the lower counts. So a bridge carries
    a route only if its lower lane runs on for more than 2 m beyond it, clear of other paths.

### Joins
- A join is measured straight to the line as it's drawn, even off the grid. Among spots that are as
  near, to a micrometer, it goes to the first row of paths.csv, and then the first along it.
- Its routes start or end on that spot's own section, even if another in the same cell lasts longer.
- Its ground includes the point's own cell, and any cell that it crosses only at a corner. The card
  blames that ground only if it goes under before the paths and the shelter.
- A join isn't named in a route, and moves no marker.

### Cards and the bulletin
- Among places and paths, what's unknown is listed first, and ties keep the file's order.
- Shelters are listed with the longest-lasting first, so one that's unknown or has no path is last.
- A card lists every path that crosses its maps. A path goes under when any part does, even off the map.
- A shelter whose cut-off is unknown gets no reading, and its marker says unknown even where its
  only path is shown as cut.
- A card's own words are English. Names are printed as they're written, in any script.
- A large map is drawn in blocks, and each shows the worst of its cells.
- When the bulletin compares cut-offs, "or lower" is higher than "Unknown", and "the survey's first"
  is the first in landmarks.csv.
- A shelter that's cut off within the forecast's first minute is `cut off`, and not `leave`.
