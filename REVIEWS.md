# Reviews
Bugs 2 to 5 have been mended since, and questions 1, 2, 6 and 9 are settled. README.md gives as limits
the other findings that can make a card late or a run slow.

## 2027-01-08, at 5b3cabc
**Tried, with nothing wrong:** 3,000 random surveys against a separate model in exact fractions, with
slanting lines, cells of 1 to 30 m and 7,000 joins (every cut-off and thresholds.asc agreed). Also
Bangla, markup and repeats in names, bad quoting, repeated columns, negative readings, the extreme
dates, coordinates and cell sizes, a grid that's a row short, links, a piped forecast and a full disk
for the bulletin. The maps' code was read, but no card was seen in a browser.

Unless a case says otherwise, the grid is 10 by 6 cells of 10 m from (0 0), all at 15 m. The river is
`POINT (5 5)`, and its level equals the reading from 8 to 14 m. The village is at (15 25), School is
its shelter, and the forecast rises from 10.00 to 12.00 m.

### Bugs, worst first
**1. A run takes minutes when village lanes flood before the main roads do.** Take test/large.sh's
ground, rivers, gauge and bank. Draw roads at 13 m both ways, every 250 m from 505 to 19505. For each
x and y in 505, 1505, … 19505, put a shelter at 16 m at (x y), its village at (x+50 y+50), and a
straight lane between them with a blank height.
- Right: about the 7 seconds that README.md gives. It allows minutes only for distant landmarks, and
  each shelter here is 71 m away.
- Seen: 117 s in a release build, against 8 s with the lanes at 13 m too. With roads every 1000 m, as
  in test/large.sh, it's 33 s against 7 s. With those roads and two more shelters for each village,
  100 m along them, it's 93 s against 6 s.

**2. A lane that ends exactly on a road can be taken not to meet it.** On 10 by 10 cells, Road is
`LINESTRING (28 42, 33 62)` and Lane is `LINESTRING (89 38, 30 50)`. The village is at (89 38), and
School is at (33 62).
- Right: "Open up to 14.00 m", by Lane and then Road. (30 50) is on both, so they share its cell.
  That's the answer if the grid is moved 1 m west.
- Seen: "No mapped path", its warning, and `unknown` in the bulletin. That happened to 10 of 600
  random junctions that were drawn in whole meters on a cell's corner.

**3. The route that's named isn't the shortest among equals,** as NOTES.md and README.md say it is.
On 110 by 110 cells, the village is at (55 55) and School is at (1055 1055). Round road is
`LINESTRING (55 55, 1055 55, 1055 1055)`, and then Straight road is `LINESTRING (55 55, 1055 1055)`.
- Right: Straight road, at 1,414 m. Neither ever floods.
- Seen: Round road, at 2,000 m, on the card and in the bulletin. Swapping the rows changes the answer.

### For the owner to decide
Each was run. The first two matter most, and belong with NOTES.md's open question.

1. **Should a join count the ground in the spot's cell?** The river is `LINESTRING (75 1, 75 59)`.
   Road, at 15 m, is `LINESTRING (15 25, 73 25)`, and School is at (80.5 25). The join crosses 7 m of
   river, yet School is "Open up to 14.00 m" and `open`, with no warning. NOTES.md leaves that cell
   out on purpose, but its rules 6 and 9 promise a way that's dry throughout.
2. **Should it count the ground in a raised shelter's own cell?** All ground is at 9 m. Road, at 13 m,
   is `LINESTRING (15 25, 77 25)`, and School's floor is at 15 m. At (79 25) School is cut off at
   13.00 m, and `open`. At (81 25) it's 9.00 m, and `cut off`, or a worse shelter is chosen. So a
   cell's edge between gate and building still decides, which the ticket set out to stop. With
   NODATA under the building, it's `unknown`.
3. **Should the walk to a path in the same cell count?** With 30 m cells at 9 m, a village at (31 31)
   is 40 m from a 13 m road that starts at (59 59). It's `open`, with that walk under 3 m of water.
4. **Should a join to a junction be held to the first row?** Steps at 9 m, `LINESTRING (12 25, 12 5)`,
   are listed before a 13 m road, `LINESTRING (12 25, 85 25)`. A village at (8 25), on high ground,
   is `cut off` by the steps, though it reaches both at one point. The ticket's rule for ties asks for that.
5. **Should a route be long when that gains nothing?** Where a join's ground cuts a village off at
   11.00 m, the card names a 2,100 m road at 13.5 m, and not a 100 m lane at 13 m between the same ends.
6. **Should paths meet off the grid?** `LINESTRING (15 25, 15 5000, 3000 5000)` and
   `LINESTRING (85 25, 85 70)` never come within 70 m. With School at (85 25), the card says to go by
   one and then the other. The cut-off is "Unknown", and there's no warning that no path joins them.
7. **The limits that are already written down still give a late card, with no warning.** A house at
   9 m is "Dry up to 14.00 m" beyond a canal that's drawn joined to the river. It's 13.00 m behind a
   16 m gap between two spurs, or a 9 m road through the bank, and 12.00 m behind a 9.5 m sluice that
   stops on the slope. A place where two parts of a river's MULTIPOLYGON overlap can be shown as dry.
8. **Should these be refused?** A ground.asc that's a link to another folder gives "access is
   denied", and two ignored columns with one heading are a mistake. README.md mentions neither.

## 2027-01-08, a second look, at bb959d1
**Tried, with nothing wrong:** 1,200 random surveys of up to four stretches, against a separate model.
Every bulletin row and thresholds.asc agreed, with forecasts of up to 30 rows over a leap day. On
their 3,594 maps, no cell or marker that's wet, cut off or unknown was drawn as dry. Also odd ways to
write a number, CR LF, repeated rows, the index's links, the survey's folder as OUT, eight runs at
once, a restart after a kill, a river 7 km wide, 200,000 points of embankment and 18,000 paths off the
grid. There's no browser here, so the maps were checked as SVG text, and still no card has been seen.

The cases start from the survey above, but **all ground is at 9 m**. School's floor is at 15 m unless
a case says otherwise.

### Bugs, worst first
**4. A sluice or a breach at a bend in its bank can let no water in, with no warning.** The village is
at (45 55), School is at (65 55), and a lane joins them. School and the lane have blank heights.

    name,crest,wkt
    West,13,"LINESTRING (3 78, 53 28)"
    Sluice,9.5,"LINESTRING (53 28, 57 28)"
    East,13,"LINESTRING (57 28, 107 78)"

- Right: School goes under at 9.50 m, and the bulletin says `no shelter`. The sluice has its own row,
  as README.md asks, with low ground on both sides. That's the answer if the bank is moved 1 m south.
- Seen: 13.00 m, and `open`. People are sent to a shelter that will be under 3 m of water.
- With the bank placed at random, a 4 m sluice was sealed at 110 of 400 right-angled bends, 27 of 400
  bends of 45°, 41 of 500 places 5 m from a spur, and none of 500 on a plain straight bank. With 30 m
  cells, so were 71 of 400 that were drawn 20 m long, right through a corner. None got a warning.

**5. A route can skip a low or unknown footbridge that's its only link, with no warning.** School is
at (77 55).

    name,height,wkt
    Lane,13,"LINESTRING (15 25, 46 25)"
    Bridge,9.5,"LINESTRING (46 25, 52 25)"
    Road,13,"LINESTRING (32 1, 52 25, 77 55)"

- Right: School is cut off at 9.50 m, and the bulletin says `cut off` (NOTES.md's rules 6 and 9).
  That's the answer if the paths and points are moved 4 m east. README.md does say that paths meet
  when they share a cell, but its remedy is to give the low piece its own row, as here.
- Seen: 13.00 m, and `open` by "Lane, then Road", with Bridge under from the forecast's first row.
  It's the same if Bridge's height is `unknown`, though that should give "Unknown".
- Where a lane meets a straight road squarely by a 4 m bridge, placed at random, that happened at 114
  of 400 junctions. With an 8 m bridge it was 40 of 400, or 127 with 30 m cells. None got a warning.

### For the owner to decide
Each was run, and none gets a warning. Road is `LINESTRING (15 25, 85 25)` at 13 m, and School is at
(85 25). The first two matter most.

9. **Should a washed-out piece that's drawn over its road cut it?** Add a second row for Road, at 9 m,
   `LINESTRING (35 25, 65 25)`. The card says that Road goes under at 9.00 m, yet School is `open`
   by Road until 13.00 m. README.md says to give the piece its own row, but not to cut it out of the
   old one. For embankments, the lowest row counts.
10. **Should a breach cut the road on its bank?** Put Road on a 13 m embankment, with a row for a
    30 m breach at 9 m. Road stays 13.00 m, and School is `open`. That suits a road over a sluice, but
    nothing tells staff to enter a breach in paths.csv too.
11. **Should a forecast that's cut short be noticed?** With Road at 11 m, a file that stops at the "1"
    of its last "12.00", with no line feed, is read as 1.00 m. School is `open`, and not `leave`.
12. **Should a grid's lines have to match `ncols`?** With `ncols` and `nrows` swapped, the heights are
    wrapped anew. With six rows of `9 9 15 15 15 15 15 15 15 15`, a house at (15 45) goes from 9.00 m
    to "Dry up to 14.00 m".
13. **Should NODATA match as a 32-bit float?** With `NODATA_value -99.9`, a cell of
    `-99.900001525878906` is taken as a height. Amid 15 m ground, a place on it is "Dry up to 14.00 m".
    There was no GIS here to show whether one writes such a file.
14. **Should a stretch that's wholly inside another count?** The river is a polygon from (1 1) to
    (39 59). A second stretch, 1 m higher, is `POINT (15 45)`. Its water never gets out, so a 10 m floor
    at (45 45) is 10.00 m, against 9.00 m with that stretch alone.
15. **May two of a village's shelters share a name?** Add a nearer School at (45 25), at 10.5 m. The
    bulletin names School as both `shelter` and `first_under`, and nothing tells them apart.
16. **Should README.md say that stretches cost time?** With test/large.sh's river in 40 stretches of
    500 m, a release build took 112 s and 1.4 GB, against 17 s here with four. It gives only the memory.
