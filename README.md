# Village River Level Cards

A forecast such as "20.50 m at Bahadurabad" means little until people know what that water covers.
`river-cards` is a command for flood forecasting staff. It reads a survey of ground heights, rivers,
embankments, landmarks and paths, and finds the lowest gauge reading at which water can reach each
place. Then it writes a card for each village. A card gives the reading at which each shelter is cut
off, lists the landmarks and paths in flooding order, and has small maps of the water. Given a
forecast, the command also prints a bulletin of who must leave, and by when.

Before you rely on a card, read [What can make a card late](#what-can-make-a-card-late).

## Making the cards
From the top of this folder, build the command, which takes a few minutes. Then run it on the made-up
survey in example/, with cards/ as the folder for the results:

    stet release -o out/river-cards
    out/river-cards example cards --gauge Bahadurabad

`--gauge` is the gauge's name, as the cards should give it. This run prints one warning, because the
survey has no ground height for the clinic. Always read the warnings before you hand out the cards.

    river-cards: warning: Uttar Gram: the height of "Clinic" is unknown, or it's off the grid

Open cards/index.html, which lists the cards. Here are some rows of Uttar Gram's. The first column is
the label on its maps.

| Map | Shelter | Cut off at | Notes |
|-|-|-|-|
| 6 | High school | 21.34 m | Go by Upazila road. Water cuts Upazila road first. |
| 5 | Union office | 20.27 m | Go by Field path. Water cuts Field path first. |

| Map | Place | Goes under at | Notes |
|-|-|-|-|
| 1 | Clinic | Height unknown | May be under at any reading. |
| 2 | Seed beds | 20.27 m | |
| 6 | High school | Dry up to 22.00 m | |

So the high school stays dry, but people have to get there before the gauge reads 21.34 m.

Each card is a file named `card-NAME.html`, which you can print or open on a phone. It has up to four
maps, for readings at which something changes in its village. To choose the readings yourself, run:

    out/river-cards example cards --gauge Bahadurabad --map 19.50 --map 20.50

The run also writes `thresholds.asc`, a grid of the lowest reading at which water can reach each cell.
There -9999 means unknown, 9999 means dry up to the gauge table's highest reading, and the table's
lowest reading means that or lower.

The exit code is 1 for a mistake in the survey or the forecast, 2 for one in the command, and 3 if the
results couldn't all be written.

## Words used here
- A **cell** is one square of the grid of ground heights.
- A **reading** is the river's height on the gauge. A **threshold** is the lowest reading at which
  water can reach something.
- A **stretch** is a part of a river that has one level at each reading.
- A **bank** is an embankment, and its **crest** is the height of its top.
- A **section** is one line of a path. A path may have several, each with its own height.
- A **spot** is an exact point on a path.
- A **junction** is where a route may change from one section to another.
- A **gap** is where a bank or a path ends more than 1 m from any other, but so near to one that the
  grid can't tell them apart.
- A **join** is the short, straight walk between a village or a shelter and a path that's nearby.
- A shelter's **cut-off** is the reading at which the longest-lasting route to it goes under, or the
  shelter itself does, or a join.
- A card is **late** if it shows something as dry or in reach when water can already be there.

## Printing the bulletin
A forecast is a CSV file of the gauge's readings, in meters to the centimeter. This is
example/forecast.csv:

    time,reading
    2027-07-14 06:00,18.60
    2027-07-15 06:00,19.90
    2027-07-16 06:00,21.10
    2027-07-17 06:00,20.70

Times rise, from 1900 on, and have no zone. A reading may be below the gauge table, but for one
above it you have to extend the table. `--lead` is the time that people need, from 0 to 1440 minutes,
and is 0 if it isn't given. The run writes the cards as usual, and prints the bulletin if that worked.

    out/river-cards example cards --gauge Bahadurabad --forecast example/forecast.csv --lead 120

    village,status,leave_by,shelter,route,first_under,first_at,under,unknown,dry
    Char Para,leave,2027-07-15 04:48,Raised school,School lane,Ferry ghat,2027-07-14 15:02,4,0,2
    Uttar Gram,open,,High school,Upazila road,Seed beds,2027-07-15 13:24,3,1,2

Of a village's shelters that stay dry through the whole forecast, `shelter` is the one with the
highest cut-off, or the survey's first among equals. It may not be the card's first.

| status | Meaning |
|-|-|
| no shelter | None is sure to stay dry. |
| cut off | The shelter is cut off at the first row. |
| unknown | Its cut-off is unknown, or it has no mapped path. |
| leave | It's cut off later. `leave_by` is that time less the lead, even if that's before the first row. |
| open | It stays in reach throughout. |

Rows are in that order, then by `leave_by`, then in the survey's order. Only `leave` and `open` have
a `route`. `first_under` is the first place of known height to go under, and `first_at` is its time,
with no lead. The last three columns count the village's places, shelters included.

The reading runs straight between rows, and times round down to the minute. Of two thresholds on a
card, the earlier counts, and "or lower" counts as reached at the first row. Nothing comes back when
the river falls, since water stays behind banks.

## Preparing a survey
A survey is a folder with these seven files, in UTF-8. Everything is in meters, in one projection and
above one datum. Columns may be in any order, and others are ignored, except in gauge.csv. A `wkt`
column holds a shape in well-known text, such as `"LINESTRING (10 20, 30 40)"`.

| File | Columns | Meaning |
|-|-|-|
| ground.asc | | An Esri ASCII grid of ground heights. NODATA is unknown. |
| rivers.csv | name, wkt | Each stretch of river, as a POINT, LINESTRING or POLYGON inside its banks. |
| gauge.csv | reading, and one named for each stretch | Each stretch's level at each reading. Readings rise, and levels never fall. |
| embankments.csv | name, crest, wkt | A LINESTRING and its crest height, which is blank if it's unknown. |
| villages.csv | name, x, y | Where the village's people set out from. Put it on a path, or within 8 m of one. |
| landmarks.csv | village, name, x, y, height, shelter | `shelter` is yes, no or blank. List a shared shelter once for each village. |
| paths.csv | name, height, wkt | A LINESTRING. Rows with the same name are one path. |

The `height` of a landmark or a path is that of its floor or surface. Leave it blank to use the
ground's, or write `unknown`. MULTILINESTRING and MULTIPOLYGON work too.

### How routes are found
For each shelter, the card names the route whose paths stay dry for longest, or the shortest of those
that last as long.

A village or a shelter that has paths in its cell may use any of them, from the nearest spot of each.
One that has none is joined to the nearest spot on any path, if that's 8 m away or less, and its routes
start or end there. The join serves nobody else, and isn't listed or drawn.

People still have to cross a join's ground, so the shelter is also cut off when that goes under, and
the cut-off is unknown if its height is. That goes for every cell on the way, including the one where
they step on to a raised road. The card says when that's the cause.

A route changes between two sections only where they come within 1 m, or across a gap that the run
warns of. So when you draw the paths:
- Take them to within 8 m of the shelters. If the last few steps are raised, draw those as a path with
  its own height.
- Give a bridge a height, and carry it on to a cell of land at each end. You may draw it over its lower
  lane, if the lane's line runs on well beyond it. Of two rows for the same line, the lower counts.
- Give a washed-out piece of path its own row, with its own low height or `unknown`. If you draw it over
  its road, keep all of it within 1 m of the road's line. Then it cuts every route along that piece.

## What can make a card late
The results are only as good as the survey, and only as fine as its grid. These are all of the known
limits that can make a card or the bulletin late. **None gets a warning, unless it says so.**

### Water that isn't modeled
- Water spreads level from each stretch, wherever it has a way in. Rain, waves, seepage and the time
  that water takes to travel aren't modeled.
- Water that comes from beyond the grid's edge isn't seen. Make the grid wide enough to hold every
  way in.
- The bulletin knows of no water from before the forecast's first row. If the river has been higher, a
  path or a shelter that it takes as dry may still be under. Start the forecast at that earlier peak.

### Rivers
- Stretches whose cells touch are one river, and water stops at its own river's other stretches. So a
  canal that's drawn joined to the river stops its water. Keep a cell of land between the two.
- A stretch that's wholly inside another lets no water out, even if it's the higher.
- Where two parts of a river's MULTIPOLYGON overlap, the overlap is land. Give them a row each.

### Banks and sluices
- A gap that's merely left between two banks can vanish, even if it's nearly two cells wide. So give
  each sluice, culvert or breach its own row, with its own low crest.
- The run warns of a gap wherever the grid links a bank's loose end to a bank that it hasn't just
  crossed. The cards still take it as closed, so check each one. A gap whose ends each meet a third
  line, as when two banks each turn into a spur, can be closed too, and gets no warning.
- A sluice opens its bank, and any spur on it, for two cells around. That's enough at a bend of 60
  degrees or wider. The grid can seal it at a sharper one, or in as narrow an angle between two banks.
  There, draw the row on into open ground, a cell clear of both banks. A sluice that gets a "gap"
  warning can be sealed too.
- If the grid's heights show the bank too, they can seal a sluice. Draw its row right through, from low
  ground to low ground. The run warns of a row that ends in a higher crest's cell, more than 0.5 m
  below the ground, but not of one that crosses the crest and stops on the bank's slope.
- Water follows a path in a cutting only if you give the path its own height. Even then it's taken to
  ramp over any bank, so where it really cuts through one, give the cut a row in embankments.csv.

### Paths
- The walk to a path in a village's or a shelter's own cell isn't checked. It may cross low ground or a
  river, or skip a bridge that leaves the cell.
- The step between two sections isn't checked, whether it's up to 1 m or across a gap. Beside a raised
  road or a bridge, it may be under water, or in a river, while the shelter is shown as open. The run
  warns of a gap between paths as it does for banks, so check each one.
- A washed-out piece that strays more than 1 m from its road is a separate path, and the road
  stays open.
- A breach doesn't cut a road on its bank, if that has its own height. Give it a row in paths.csv too.

### Mistakes in the files
- The lines of ground.asc needn't match `ncols`. If that's swapped with `nrows`, heights are misplaced.
- NODATA has to match exactly. With a `NODATA_value` of -99.9, -99.900001525878906 is a height.
- A forecast that's cut short within its last number is read as it stands, so 12.00 may become 1.
- Two shelters with one name can't be told apart in the bulletin, though one may go under.

## What can make a run slow
Four million cells with four stretches, 400 villages and 800 km of paths take about 8 seconds and
260 MB. On that grid:
- Each further stretch adds time, and up to 8 bytes a cell. Forty take a minute or two, and 1.4 GB.
- It takes a minute or two if every card lists a shelter in one corner.
- If the villages' lanes flood before the main roads do, each shelter costs several searches of all
  the roads. That's 20 seconds with one shelter a village, or 90 with 3,000 km of roads.
- It takes 30 seconds and 450 MB if every path is drawn twice.

## What's proved
Stet's compiler proves the rules below for every input, where a test only tries some.

The proofs start from the survey once it has been read, as heights, levels, the cells that each shape
or join covers or each sluice opens, and the spots where paths meet or lie over one another. They
stop at the thresholds and routes that are handed on to be written out.
They cover any survey, on a run that finishes. src/water_rules.stet, src/card_rules.stet and
src/ends.stet state them. A reading here is within the gauge table, and stands for everything short of
the next centimeter.

- A cell or a place counts as dry at a reading exactly when its height is known, and no river water
  that's high enough to cover it has a connected way in across the grid. Water follows NOTES.md's
  rules for crests, breaches and cuttings, and passes wherever the ground or a crest is unknown. It
  stops at its own river's other stretches, but at no other river. Which stretches are one river is
  proved too.
- It counts as sure to be wet exactly when water would cover it even if unknown ground and unknown
  crests held water back. A path with its own height still carries water over unknown ground. A
  river's own cells are always wet.
- Listing a path, or a stretch that touches no other, makes no cell or place count as dry at a
  reading at which it didn't before. Nor does opening the banks around the sluices.
- Thresholds round down to whole centimeters, and whatever is wet at one reading is wet at every
  higher one.
- A place that's off the grid or marked unknown gets no threshold, and never counts as dry. Nor does
  one that has no height of its own and stands on unknown ground, at an unknown crest or in a river.
- Each village's card has each of its landmarks once, with that threshold, in flooding order.
- A path on a card counts as dry exactly while every cell of every section is, at that section's
  own height. If any is unknown, so is the path. Paths are in flooding order too.
- Each of a village's shelters is on its card. Below the cut-off, the shelter is dry, and so is a
  way to it from the village, by the paths that are named. From the cut-off on, the shelter or some
  part of every way doesn't count as dry. It has no route only if there's no way at all.
- A village or a shelter that's off the grid, or has a path in its cell, gets no join. Its ways
  start or end in that cell, and may do so on each path there, each time that it passes through.
- So a shelter always has a route if one section passes through both its cell and its village's.
- With a join, a way starts or ends at that join's spot. A join never links one path to another, and
  changes no threshold of a cell, a place or a path.

A way to a shelter follows paths, and changes between them only at junctions. Finding those is only
tested. So is that a line's spots are measured rightly, though every cell of it is proved to have one.

**A way should be dry from end to end, but only these parts of it are proved to be,** on a card or in
the bulletin:

- The paths that it follows, with no cell skipped.
- The lines that were found to be drawn over them, such as a washed-out piece. Finding them is only
  tested.
- Any section that lies wholly within a cell where it starts or ends, such as a footbridge. That goes
  for most junctions too, but which ones is only tested.
- The ground that a join crosses, in every cell. Finding that ground is only tested.

The bulletin's proofs start from the forecast's rows too, and stop at the rows that are handed on to
be printed. They cover the moments between whole minutes, and src/plan_rules.stet states them.

- Every village has exactly one row. Rows are grouped by status, and `leave` rows are in order of
  `leave_by`. Which status comes first is only tested.
- The shelter that's named is one of the village's, and counts as dry throughout the forecast.
- A way to it by the `route` counts as dry at every moment before `leave_by` plus the lead, or
  throughout for `open`.
- The shelter and the status follow from the card's cut-offs, as "Printing the bulletin" says. For a
  shelter that's in reach at no reading, whether it's `unknown` or `cut off` is only tested.
- `leave_by` plus the lead is the minute in which the cut-off is first reached.
- `dry` counts just the places of known height whose thresholds are never reached, and the three
  counts add up to the village's places.

The compiler checks that the program changes the disk only by making folders and saving whole files.

## What's only tested
These parts are tested, and not proved:

- Reading the files, rounding their numbers, and finding the cells that a point or a shape covers.
- That a point within 8 m of a path gets a join, which spot that goes to and which cells it crosses.
  Those have their own model, in exact fractions (src/join_model.tests).
- That a point with no join sets out from the nearest spot of each path in its cell.
- Which cells a sluice opens, and that those let its water through. So are where a route may change
  lines, and which routes a washed-out piece cuts. Besides the slow model, these have drawings whose
  answers are known, with a grid laid under them at random (src/bank_scenes.tests and
  src/path_scenes.tests).
- Carrying the results into the cards' words, the maps, the warnings and thresholds.asc.
- Reading and writing times, refusing a forecast above the gauge table, and the bulletin's CSV. So are
  `first_under`, `first_at`, which places count as `under` or `unknown`, and the order of rows that tie.
- Finding the gaps and the buried sluices to warn of, which has its own model (src/lattice.tests).
- Which paths a card lists, the order of its shelters and of ties, and what it says is cut first.
  So is whether a shelter that's never in reach is marked as unknown or as cut off already, and which
  route is named when every one has a part of unknown height.
- That a route is the shortest of those whose paths last as long, in meters along the lines. It may
  be out by two cell widths at each end and each change of line.

For these, the command is run on random surveys, and what it writes is read back and compared with a
slow model (src/model.tests, and src/bulletin_check.tests for random forecasts of up to six rows).
Another test fills in the unknown heights at random, rounds nothing, and sees that nothing floods
before it's said to. Those surveys have up to 12 by 9 cells, apart from a few long strips, and their
lines keep to rows and columns. Slanting lines, areas and roads, and the length of routes, have
random tests of their own.

That nothing is sure to be wet before it may be wet is checked at run time.

The style sheet is tested to color what's wet or unknown differently from what's dry, but no test
opens a card in a browser. Print one before you hand them out.

## Changing the program
NOTES.md has the rules that must always hold, and the finer ones that this page leaves out. A change has
to pass `stet prove --thorough` and `stet test --thorough --scripts`. In src/, the work goes in this
order:

1. survey.stet loads the files, and warnings.stet says what looks wrong in them.
2. tracing.stet cuts up and indexes the banks' lines, and the paths'. From that come the gaps, sluices,
   junctions, overlays (lines drawn over others) and ends of routes, each in a file of that name.
   stops.stet links the paths up.
3. floodplain.stet finds the reading at which anything goes under.
4. routes.stet finds the longest-lasting route, and card.stet decides what each card says. page.stet and
   maps.stet write it out.
5. forecast.stet reads the forecast, plan.stet decides where each village goes, and bulletin.stet
   prints it.

src/main.tests has the helpers that run the command in a test, and src/cases/ has those tests by topic.
