# Notes

## Rules that must always hold
1. Growth never spends more whole units of energy than the plant has stored.
2. Better-lit buds are served first: a bud gets nothing while a better-lit one goes short. That's
   among the growing tips and the buds that stir, with light counted in thousandths of daylight.
3. Stems never pass through walls or leave the room, even while they swing and droop. That goes for
   their whole width, at any `--thickness`.
4. A pruning removes everything beyond the cut and nothing else, and no living stem if its nearest
   stem is withered. It wakes the nearest sleeping bud below the cut that's on a living stem or the
   seed, and no other.
5. The vine stays in one piece: nothing lives on beyond a dead stem, and no stem comes loose.
6. Every segment is 5 pixels long, on a pole too, and a tip grows at most six in a day. A segment's
   ends are rounded to a tenth of a pixel, so it may measure from 4.85 to 5.15.
7. When a way at least 20 pixels wide leads to an opening, a gap that's too narrow for a stem doesn't
   hold the vine back.
8. The same scene and options always give the same picture.
9. The vine is the same whether an opening is given whole, in tiles or twice, and `--thickness` never
   changes where or when anything grows, withers or is cut.
10. Every layer, still and frame shows the very vine of the full time-lapse, with its stems in place
    to a tenth of a pixel, joined and clear of walls. Every stem is in exactly one of the layers
    `behind` and `front`, and nothing in a sheet spills into another cell.
11. A run that exits 0 has grown at least one stem. It warns "no stem to show" if, and only if, its
    layer, still or whole sheet has none. It warns "the vine has died" if, and only if, no stem is
    alive after the last day's prunings.

## Other rules that a user would notice

### Energy and buds
- The seed holds 1,200 units and one sleeping bud. A segment costs 10 units, with its leaf and later
  thickening. Flowers mark good light, and cost nothing.
- An unshaded leaf gathers 9 units a day in ordinary daylight, and each leaf in the way takes 40% of
  that. A leaf's shadow points away from the glow, even in a slanting sunbeam.
- The buds share the day's income, and the store only tops that up to one tip's growth on a lean day.
  Among equally lit buds, growing tips go first, oldest first, and then sleeping buds.
- A sleeping bud only stirs, and asks for energy, now and then: more often in good light, and not if
  it's crowded or near a growing tip. It wakes if it gets any. So a shaded tip may grow while a sunlit
  bud sleeps.

### Climbing
- A root on a floor or against a wall is moved up to 5 pixels clear of it.
- A tip clings to floors and ceilings as it does to walls, and follows them round corners. Other stems
  give it no hold.
- So that it doesn't tie knots, a tip ignores a support that it has let go of, and the part before any
  place where a wall pushed it off. A side shoot ignores the support that it started on.
- A ring of poles is two supports, one for each half. Where three or more ends meet, two poles are
  joined if each is the straightest way on from the other.
- The leader grows until it reaches an opening, hangs too far or stops getting nearer to the light.
  Until an opening is reached, another bud then takes over. Side shoots are short. A shoot stops
  circling and drooping when it stops growing for good.

### Cracks
- A sunbeam gets through any crack. The glow seeps around corners, and through a crack of 9 pixels, or
  of 5 if that lines up with its 5-pixel grid. A stem needs about 12, so an opening in a narrower slit
  is behind a crack, unless it sticks out by 5.
- Cracks only count for less in choosing the way: where a tip heads, whether it's getting nearer, and
  which bud takes over from a lost leader. Their light feeds leaves and ranks buds like any other,
  so shoots by a crack may be served before the leader, and slow it.

### Withering
- A branch withers, with all that grows from it, after 12 days in a row in the shade. A branch starts
  at the seed or at a fork, even one whose other arm has died. A branch that carries a growing leader
  isn't shaded, unless no leaf has any light. Any other is shaded if its best leaf gets at most 21% of
  daylight and at most a quarter of what the vine's best leaf gets. If it has no living leaf, it's
  shaded unless one of its tips gets over 21%, counted as for a bud there. A tip is the end of a
  living stem, whether it's growing, has stopped or was cut.
- Withered stems and their leaves turn brown, and the leaves drop. A stem starts to crumble after 16
  days, and can be cut until it's wholly gone, after 22.

### Pruning
- Prunings on the same day happen in the order that they're listed. Of two stems that are equally
  near to one, and both living or both withered, the older is cut.
- A bud that a cut wakes is a leader, but competes for energy like any other. A pruning that finds no
  stem, or no bud below it, prints a warning.
- A leaf that's cut off falls at once, and from then on neither gathers energy nor casts shade.
- The seed isn't a stem, so a vine that's cut to the ground on the last day has died, bud or no bud.

### The picture
- Widths are worked out 24 times in a run, so the more days it has, the later a young stem thickens.
- A stem thickens as asked until it just touches a wall or the room's edge, to the nearest sixth of a
  day. It never gets thinner, so it leaves room for where it will swing or droop. That goes for the few
  segments that are drawn as one stroke, so a stem can be wider beyond a tight place than in it.
- Leaves may lie over a wall. One that reaches past the picture's frame is cut off there, in a cell as
  in a still.
- The time-lapse rests for 10 days' time before it loops or, with `--once`, stops. A layer loops and
  fades like the whole picture, unless another option says otherwise.
- A still or a frame of the whole room shows a pruning's ring, if the time-lapse does at that moment.
  So the stills of the cut's day and the next both have it.

### The command
- `--out` is refused, with exit code 2, if that file holds the very scene that was read.
- Too late a `--day` is refused once the scene has been read, and before the vine is grown. So it
  exits 2 even if nothing would have grown.
