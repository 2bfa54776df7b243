# Notes

## Open questions about the spec
- Should two long poles that meet at a corner be one support too? The ticket asks for poles that meet
  end to end to be one, and for a scene without the fault to keep its picture. A vine already got
  round such a corner, so those two stay apart, and their pictures are kept. README.md has the limits.

## Rules that must always hold
1. Growth never spends more whole units of energy than the plant has stored.
2. Better-lit buds are served first: a bud gets nothing while a better-lit one goes short. That's
   among the growing tips and the buds that stir, with light counted in thousandths of daylight.
3. Stems never pass through walls or leave the room, even while they swing and droop. That goes for
   their whole width, at any `--thickness`.
4. Pruning removes everything beyond the cut, and nothing else.
5. Pruning wakes the nearest sleeping bud below the cut that's on a living stem or the seed, and no
   other.
6. The vine stays in one piece: nothing lives on beyond a dead stem, and no stem comes loose.
7. The same scene and options always give the same picture.
8. Every segment is 5 pixels long, on a pole too, and a tip grows at most six in a day. A segment's
   ends are rounded to a tenth of a pixel, so it may measure from 4.85 to 5.15.
9. When a way at least 20 pixels wide leads to an opening, a gap that's too narrow for a stem doesn't
   hold the vine back.
10. A run that exits 0 has grown at least one stem. It warns "no stem to show" if, and only if, its
    layer, still or whole sheet has none.
11. Every layer, still and frame shows the very vine of the full time-lapse, with its stems in place
    to a tenth of a pixel, joined and clear of walls.
12. Every stem is in exactly one of the layers `behind` and `front`.
13. Nothing in a sheet spills into another cell.
14. Thickness never changes where or when anything grows, withers or is cut.
15. With `--thickness 100`, every picture is byte for byte what it is without that option.
16. A pruning whose nearest stem is withered removes no living stem.
17. The vine is the same whether an opening is given whole, in tiles or twice.
18. A run that exits 0 warns "the vine has died" if, and only if, no stem is alive after the last
    day's prunings.

## Other rules that a user would notice
- The seed holds 1,200 units, and a 5-pixel segment costs 10, with its leaf and later thickening.
  An unshaded leaf gathers 9 a day in ordinary daylight, and each leaf in the way takes 40% of that.
- The buds share the day's income, and not the whole store. The store only tops that up to one
  tip's growth on a lean day.
- Among equally lit buds, growing tips go first, oldest first, and then sleeping buds.
- A sleeping bud only asks for energy now and then: more often in good light, and not if it's
  crowded or near a growing tip. It wakes if it gets any. Only the buds that stir in this way
  compete, so a shaded tip may grow while a sunlit bud sleeps.
- A tip twines around poles, and clings to walls, floors and ceilings, following them round corners.
  Other stems give it no hold.
- So that it doesn't tie knots, a tip ignores a pole that it has let go of, and the part before any
  place where a wall pushed it off. A side shoot ignores the pole that it started on.
- For that rule, poles that are joined end to end are one pole, but a ring of them is two halves.
  Where three or more ends meet, two poles are joined if each is the straightest way on from the other.
- A sunbeam gets through any crack. The glow seeps around corners, and through one of 9 pixels, or
  of 5 if that lines up with its 5-pixel grid. A stem needs about 12.
- Cracks only count for less in choosing the way: where a tip heads, whether it's getting nearer, and
  which bud takes over from a lost leader. Their light feeds leaves and ranks buds like any other,
  so shoots by a crack may be served before the leader, and slow it.
- An opening in a slit of less than 12 pixels is behind a crack, unless it sticks out by 5.
- A leaf's shadow points away from the glow, even in a slanting sunbeam.
- A shoot stops circling and drooping when it stops growing for good.
- The leader grows until it reaches an opening, hangs too far or stops getting nearer to the light.
  Until an opening is reached, another bud then takes over. Side shoots are short.
- A withered stem starts to crumble after 16 days, and can be cut until it's wholly gone, after 22.
  Of two stems that are equally near to a pruning, and both living or both withered, the older is cut.
- A bud that a cut wakes is a leader, but competes for energy like any other.
- The seed has one sleeping bud. A pruning that finds no stem, or no bud below it, prints a warning.
- The seed isn't a stem, so a vine that's cut to the ground on the last day has died, bud or no bud.
- Prunings on the same day happen in the order that they're listed.
- A branch starts at the seed or at a fork, so the shaded end of an unforked stem lives while any
  leaf back to that fork is lit.
- A branch withers after 12 days in a row in which its best leaf gets at most 21% of daylight and at
  most a quarter of what the vine's best leaf gets. A growing leader is spared, unless no leaf has
  any light. Withered stems and their leaves turn brown. The leaves drop, and the stems later
  crumble. A fork is still a fork after one of its arms has died.
- A branch with no living leaf isn't shaded on a day when any of its tips gets over 21% of daylight,
  counted as for a bud there. A tip is the end of a living stem, whether it's growing, has stopped or
  was cut. A twig that's lit in this way still dies with a shaded, leafy branch that it grows from.
- Widths are worked out 24 times in a run, so the more days it has, the later a young stem thickens.
- Where `--thickness` would take a stem into a wall or out of the room, the stem thickens as asked
  until it just touches, to the nearest sixth of a day, and no further. That goes for the few
  segments that are drawn as one stroke, so a stem can be wider beyond a tight place than in it.
- A stem never gets thinner, so one that will swing or droop nearer to a wall leaves room for that.
- A leaf that's cut off falls at once, and from then on neither gathers energy nor casts shade.
- A root on a floor or against a wall is moved up to 5 pixels clear of it.
- Leaves may lie over a wall. Flowers mark good light, and cost nothing.
- `--out` is refused, with exit code 2, if that file holds the very scene that was read.
- The picture has a frame of 26 pixels around the room, and rests for 10 days' time before it loops
  or, with `--once`, stops.
- A layer loops and fades like the whole picture, unless another option says otherwise.
- A still or a frame of the whole room shows a pruning's ring, if the time-lapse does at that moment.
  So the stills of the cut's day and the next both have it.
- A leaf that reaches past the picture's frame is cut off there, in a cell as in a still.
- Too late a `--day` is refused once the scene has been read, and before the vine is grown. So it
  exits 2 even if nothing would have grown.
