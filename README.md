# Village River Level Cards

`river-cards` turns ground heights and a river gauge's relation to nearby river levels into a card
for each village, which shows the places and paths that go under at each reading.
