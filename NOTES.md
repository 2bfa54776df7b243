# Notes

## Open questions about the spec
- The artist supplies "pruning times", but the spec doesn't say where the cut falls. She may name a
  point, and the living stem nearest to it is cut. With a time alone, the longest stem loses its
  last third.
- A tip can't go round a wall as it does a pole. So it twines around poles, and clings to walls,
  floors and ceilings, following them round corners. Other stems give it no hold.

## Rules that must always hold
1. Growth never spends more whole units of energy than the plant has stored.
2. Better-lit buds are served first: a bud gets nothing while a better-lit one goes short.
3. Stems never pass through walls or leave the room, even while they swing and droop.
4. Pruning removes everything beyond the cut, and nothing else.
5. Pruning wakes the nearest sleeping bud below the cut, and no other.
6. The vine stays in one piece: nothing lives on beyond a dead stem, and no stem comes loose.
7. The same scene always gives the same picture.
