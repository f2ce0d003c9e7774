# Village River Level Cards

`river-cards` turns ground heights and a river gauge's relation to nearby river levels into a card
for each village. A card gives the reading at which each shelter is cut off, lists the landmarks
and paths in flooding order, and has small maps of the water.

    stet release -o out/river-cards
    out/river-cards example cards --gauge Bahadurabad
    out/river-cards example cards --gauge Bahadurabad --map 19.50 --map 20.50

The survey in example/ is made up. `--map` chooses the readings that are mapped. Without it, each
card gets up to four at which something changes in its village. The results are in cards/:

- `card-NAME.html` for each village, to print or open on a phone, and `index.html` to list them.
- `thresholds.asc`, the lowest reading at which water can reach each cell. -9999 is unknown, 9999
  is dry up to the gauge table's highest reading, and the table's lowest reading means that or lower.

Read the warnings before you hand out the cards. The exit code is 1 for a mistake in the survey, 2
for one in the command, and 3 if the results couldn't all be written.

## The survey
A survey is a folder with these six files, in UTF-8. Everything is in meters, in one projection and
above one datum. Columns may be in any order, and others are ignored, except in gauge.csv.

| File | Columns | Meaning |
|-|-|-|
| ground.asc | | An Esri ASCII grid of ground heights. NODATA is unknown. |
| rivers.csv | name, wkt | Each stretch of river, as a POINT, LINESTRING or POLYGON inside its banks. |
| gauge.csv | reading, and one named for each stretch | Each stretch's level at each reading. Readings rise, and levels never fall. |
| embankments.csv | name, crest, wkt | A LINESTRING and its crest height, which is blank if it's unknown. |
| villages.csv | name, x, y | Where the village's people set out from. Put it on a path. |
| landmarks.csv | village, name, x, y, height, shelter | `shelter` is yes, no or blank. List a shared shelter once for each village. |
| paths.csv | name, height, wkt | A LINESTRING. Rows with the same name are one path. |

The `height` of a landmark or a path is that of its floor or surface. Leave it blank to use the
ground's, or write `unknown`. MULTILINESTRING and MULTIPOLYGON work too.

The results are only as fine as the grid, so:
- Give each sluice, culvert or breach in an embankment its own row, with its own low crest. A gap
  that's merely left between two lines can vanish inside a cell.
- Give a bridge a height, and carry it on to a cell of land at each end.
- Take paths right up to the shelters. Things are joined only if they share a cell.
- Make the grid wide enough to hold every way in. Water that comes from beyond its edge isn't seen.

Water spreads level from each stretch, wherever it has a way in. Rain, waves, seepage and the time
that water takes to travel aren't modeled. Four million cells with four stretches and 400 villages
take about 7 seconds and 230 MB, and each further stretch adds up to 8 bytes a cell.

## What's proved
- Given the level at which water crosses each cell, water comes to a cell exactly when it has a
  connected way in from the river.
- Given those ways in, a threshold is never later than the reading at which any stretch covers the
  place. Within the gauge table, it's that reading rounded down to a whole centimeter.
- Whatever has the state "wet" at one reading has it at every higher one.
- A place that's off the grid, is marked unknown, or stands on unknown ground with no height of its
  own, gets no threshold and never has the state "dry". Nor does a path with such a piece.
- Below a shelter's cut-off, the shelter is dry, and so is every piece of an unbroken route to it.
- Landmarks are sorted in flooding order, and none is lost in the sorting.

## What's only tested
- Turning ground, crests, rivers and unknown heights into those crossing levels, and choosing a
  place's height. The thresholds of small random terrains are compared with a slow model.
- Cutting each path into pieces, and passing their thresholds on to the path and to the routes.
- That no other route lasts longer than the one on the card, which also has a slow model.
- Reading the files, finding the cells that a shape covers, and carrying the results into the
  cards' words, the maps and thresholds.asc.

That nothing is sure to be wet before it may be wet is checked at run time.
