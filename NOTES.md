# Notes

## Open questions
- **Should the cards be in Bangla?** The spec doesn't say. Names are printed as they're written, in
  any script, but the card's own words are English. A translation needs a native reader's check.
- **Is level water the right model?** The spec gives no hydraulics. Water that leaves a stretch of
  river keeps that stretch's level however far it spreads, so ground that's well downstream of the
  spill is shown flooding early.
- **Does any water cut a path?** The spec gives no wading depth, so it does.

## Rules that must always hold
1. A card never says that a place floods later than water can reach it.
2. Low ground floods only when water has a connected way in.
3. Anything that's wet at one reading stays wet at higher ones.
4. Thresholds round down to whole centimeters.
5. A place or path with unknown height is never shown as dry.
6. A shelter is shown as reachable only while a path to it is dry all the way.
