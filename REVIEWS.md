# Reviews

## 2027-01-08, at 5b3cabc
**Tried, with nothing wrong:** 3,000 random surveys against a separate model in exact fractions, with
slanting lines, cells of 1 to 30 m and 7,000 joins (every cut-off and thresholds.asc agreed). Also
Bangla, markup and repeats in names, bad quoting, repeated columns, negative readings, the extreme
dates, coordinates and cell sizes, a grid that's a row short, links, a piped forecast and a full disk
for the bulletin. The maps' code was read, but no card was seen in a browser.

Unless a case says otherwise, the grid is 10 by 6 cells of 10 m from (0 0), all at 15 m. The river is
`POINT (5 5)`, and its level equals the reading from 8 to 14 m. The village is at (15 25), School is
its shelter, and the forecast rises from 10.00 to 12.00 m.

### Bugs, worst first
**1. A run takes minutes when village lanes flood before the main roads do.** Take test/large.sh's
ground, rivers, gauge and bank. Draw roads at 13 m both ways, every 250 m from 505 to 19505. For each
x and y in 505, 1505, … 19505, put a shelter at 16 m at (x y), its village at (x+50 y+50), and a
straight lane between them with a blank height.
- Right: about the 7 seconds that README.md gives. It allows minutes only for distant landmarks, and
  each shelter here is 71 m away.
- Seen: 117 s in a release build, against 8 s with the lanes at 13 m too. With roads every 1000 m, as
  in test/large.sh, it's 33 s against 7 s. With those roads and two more shelters for each village,
  100 m along them, it's 93 s against 6 s.

**2. A lane that ends exactly on a road can be taken not to meet it.** On 10 by 10 cells, Road is
`LINESTRING (28 42, 33 62)` and Lane is `LINESTRING (89 38, 30 50)`. The village is at (89 38), and
School is at (33 62).
- Right: "Open up to 14.00 m", by Lane and then Road. (30 50) is on both, so they share its cell.
  That's the answer if the grid is moved 1 m west.
- Seen: "No mapped path", its warning, and `unknown` in the bulletin. That happened to 10 of 600
  random junctions that were drawn in whole meters on a cell's corner.

**3. The route that's named isn't the shortest among equals,** as NOTES.md and README.md say it is.
On 110 by 110 cells, the village is at (55 55) and School is at (1055 1055). Round road is
`LINESTRING (55 55, 1055 55, 1055 1055)`, and then Straight road is `LINESTRING (55 55, 1055 1055)`.
- Right: Straight road, at 1,414 m. Neither ever floods.
- Seen: Round road, at 2,000 m, on the card and in the bulletin. Swapping the rows changes the answer.

### For the owner to decide
Each was run. The first two matter most, and belong with NOTES.md's open question.

1. **Should a join count the ground in the spot's cell?** The river is `LINESTRING (75 1, 75 59)`.
   Road, at 15 m, is `LINESTRING (15 25, 73 25)`, and School is at (80.5 25). The join crosses 7 m of
   river, yet School is "Open up to 14.00 m" and `open`, with no warning. NOTES.md leaves that cell
   out on purpose, but its rules 6 and 9 promise a way that's dry throughout.
2. **Should it count the ground in a raised shelter's own cell?** All ground is at 9 m. Road, at 13 m,
   is `LINESTRING (15 25, 77 25)`, and School's floor is at 15 m. At (79 25) School is cut off at
   13.00 m, and `open`. At (81 25) it's 9.00 m, and `cut off`, or a worse shelter is chosen. So a
   cell's edge between gate and building still decides, which the ticket set out to stop. With
   NODATA under the building, it's `unknown`.
3. **Should the walk to a path in the same cell count?** With 30 m cells at 9 m, a village at (31 31)
   is 40 m from a 13 m road that starts at (59 59). It's `open`, with that walk under 3 m of water.
4. **Should a join to a junction be held to the first row?** Steps at 9 m, `LINESTRING (12 25, 12 5)`,
   are listed before a 13 m road, `LINESTRING (12 25, 85 25)`. A village at (8 25), on high ground,
   is `cut off` by the steps, though it reaches both at one point. The ticket's rule for ties asks for that.
5. **Should a route be long when that gains nothing?** Where a join's ground cuts a village off at
   11.00 m, the card names a 2,100 m road at 13.5 m, and not a 100 m lane at 13 m between the same ends.
6. **Should paths meet off the grid?** `LINESTRING (15 25, 15 5000, 3000 5000)` and
   `LINESTRING (85 25, 85 70)` never come within 70 m. With School at (85 25), the card says to go by
   one and then the other. The cut-off is "Unknown", and there's no warning that no path joins them.
7. **The limits that are already written down still give a late card, with no warning.** A house at
   9 m is "Dry up to 14.00 m" beyond a canal that's drawn joined to the river. It's 13.00 m behind a
   16 m gap between two spurs, or a 9 m road through the bank, and 12.00 m behind a 9.5 m sluice that
   stops on the slope. A place where two parts of a river's MULTIPOLYGON overlap can be shown as dry.
8. **Should these be refused?** A ground.asc that's a link to another folder gives "access is
   denied", and two ignored columns with one heading are a mistake. README.md mentions neither.
