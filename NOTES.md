# Notes

## Open questions about the spec
- **Does "pushes any it touches" include floes alongside or behind?** Taken as no. A floe pushes those that are in its way, and slides past the rest.
- **Must a player both nudge and swim?** Taken as may, since there can be no legal shove or no useful swim. The shove comes first, and then each whale of the pod may swim once.
- **Does open water along the way refill a whale's breath?** Taken as no. A swim is one dive, and every cell of it counts.
- **Does a blocked or refused shove use up the turn's shove?** Taken as no. The player may try another.

## Rules that must always hold
1. Floes keep their shapes, and never overlap each other or land.
2. A shove moves the nudged floe and those in its way by one cell, and no others. If land blocks any of them, nothing moves.
3. No whale swims farther than its breath, or through land, and every swim ends in open water.
4. Every whale always has open water in reach. Neither a shove nor the frost takes the last of it.
5. I move only on my turn, with one shove and one swim for each whale, and nobody else moves my whales.
6. A whale scores once, when it arrives in the far bay.

## Other rules
