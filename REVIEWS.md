# Reviews

## 2027-01-08, of 4cb4895

### Bug: a pole that's made of short pieces is ignored

**Input.** A pole from the root to the skylight, laid out in 16-pixel tiles:

    python3 -c 'import json; print(json.dumps({"width": 600, "height": 400, "root": [300, 400],
      "openings": [{"x": 270, "y": 0, "width": 60, "height": 10}],
      "poles": [{"from": [300, y], "to": [300, y - 16]} for y in range(400, 0, -16)]}))' |
      tmp/main - --day 30 --out tmp/tiles.svg

**The right answer.** The vine twines up the pole. SPEC.md says that the command "twines tips around
what they touch", and README.md that a tip finds a pole "within about 40 pixels, unless a wall is in
the way". Neither gives a least length, and NOTES.md doesn't list short poles among those that a tip
ignores.

**What it did.** It draws an unbroken pole, and exits 0 with no warning. The vine starts on the pole,
topples off and crawls along the floor. With each of seeds 1 to 40, `--layer vine` is byte for byte
that of a room with no pole, and none reaches the skylight. With one long pole, or with pieces of 17
pixels, all 40 do.

Curves meet it too, since they can only be made of pieces. A quarter circle of radius 300 in 24
pieces leads 40 of 40 seeds to a window at its top. The same arch in 32 pieces leads none there.

### For the owner to decide

README.md or NOTES.md allows each of these, but they could disappoint an artist.

1. **A crack can still cost the vine the light.** Rule 9 says that a crack doesn't hold the vine back,
   and a later note that shoots by one may slow the leader. In the room below, 7 of seeds 1 to 40
   reach the window in the default 80 days, and 39 do with the crack shut. Given 300 days, all do.

       {"width": 1400, "height": 400, "root": [150, 400],
        "poles": [{"from": [150, 400], "to": [1390, 300]}],
        "walls": [{"x": 0, "y": 200, "width": 150, "height": 20},
                  {"x": 160, "y": 200, "width": 1240, "height": 20}],
        "openings": [{"x": 1390, "y": 260, "width": 10, "height": 80, "brightness": 30},
                     {"x": 100, "y": 0, "width": 100, "height": 10}]}

2. **A twig with no leaf withers in full sun,** since shade goes by a branch's best leaf. Below, the
   twig that ends at (261.8, 5.4) is in the skylight with nothing over it. It's green on day 40, brown
   on day 47, and later crumbles. Of seeds 1 to 12, eleven have such a twig, of 5 to 20 pixels.

       {"width": 600, "height": 400, "root": [300, 400], "days": 60, "seed": 10,
        "poles": [{"from": [300, 400], "to": [300, 0]}],
        "openings": [{"x": 0, "y": 0, "width": 600, "height": 10}]}

3. **A thick trunk is pinched by a wall** (the open question in NOTES.md). In the well at
   `--thickness 400`, a 40-pixel trunk stands on a 10-pixel foot, and 56 of 244 strokes end up
   narrower than the ticket asks. In the dungeon it's 13 of 335.
4. **A large room can take much longer than README.md's example** of 85 seconds and 76 MB for 3,000
   days. The wide room of test/large.sh took 60 seconds for 1,000 days, and 216 for 2,000, making
   217 MB, with three runs at once. Alone, `--day 1` of those 2,000 days took 173 seconds. A run of
   10,000 days was stopped after 570. A room of 1,920 by 1,080 takes under 30 for 10,000 days.
5. **A bud that a cut wakes may not grow for weeks,** since it still competes for energy. In the
   dungeon, with just the pruning `{"day": 60, "at": [395, 81]}`, it starts 21 days after the cut.
6. **More days can make the same day's stems thinner.** On day 60, the dungeon's widest stem is 7.4
   pixels, but 2.7 if the scene has 10,000 days.
7. **A scene with only the required fields ends bare.** With no opening, the vine of
   `{"width": 300, "height": 300, "root": [150, 300]}` has crumbled by day 34. So `--once` holds an
   empty room, with no warning.

### Tried, with nothing wrong

- 6,000 generated scenes, as time-lapses and sheets, at thicknesses from 25 to 400. They had tiny
  rooms, roots on ceilings and in corners, repeated walls and poles, level sunbeams and up to 30
  prunings. None panicked, and 279 were refused for having no room to grow. Those of the first 500
  that grew also passed the checks of test/picture.py and test/thickness.py.
- The dungeon played in Chromium, as a loop at 25 and with `--once` at 400. At 15 moments, its stems'
  number, ends and widths matched the stills.
- Walls cut into tiles, winding ways of 16 to 24 pixels beside a crack, poles against a wall, 1,000
  poles and openings, and a pruning on each of 10,000 days.
- Options at and past their limits, and malformed ones. Scenes that were empty, cut short, piped, or
  had a byte order mark or a repeated key. The program piped into itself. `--out` as a link, a link to
  the scene, a folder or a device, and standard output on a full disk.

## 2027-01-08, of cd306da

A second look at the same code, where the first didn't go. It found **no new bug**. The one above,
of short poles, is still unfixed.

### For the owner to decide

An owner could have wanted each of these, but they could surprise an artist, and none gives a warning.

1. **Pruning a dead twig can fell the vine.** A cut takes the nearest living stem, however far off.
   In the dungeon, with just the pruning `{"day": 87, "at": [321, 509]}`, the point is on a brown
   twig. The twig stays, the trunk 10 pixels away is cut, and 1,426 segments become 235. With just
   `{"day": 60, "at": [20, 610]}`, which is 90 pixels from any stem, 649 become 6.
2. **In a dim room, a vine that's cut to the ground doesn't come back.** The seed's bud wakes, but has
   no energy and no leaf. Give the dungeon's opening `"brightness": 30`, and just the pruning
   `{"day": 30, "at": [110, 620]}`. All of seeds 1 to 40 end as a bare room. At 100, none does.
3. **A pole that starts out away from the light is ignored.** The code means this, but neither
   README.md nor NOTES.md says so, and README.md says to put poles "along the way that you want it to
   go". Below, the poles lead from the root to the window, and the vine crawls along the floor. With
   each of seeds 1 to 40, `--layer vine --day 10` is byte for byte that of a room with no poles.

       {"width": 600, "height": 400, "root": [300, 400],
        "poles": [{"from": [300, 400], "to": [60, 280]}, {"from": [60, 280], "to": [590, 220]}],
        "openings": [{"x": 590, "y": 200, "width": 10, "height": 160}]}

4. **A nearly dark window stops the leader,** since any opening counts as reached. Below, 8 of seeds
   1 to 40 get to the skylight. Without the 1% window, all do.

       {"width": 600, "height": 600, "root": [300, 600],
        "poles": [{"from": [300, 600], "to": [300, 0]}],
        "openings": [{"x": 270, "y": 0, "width": 60, "height": 10},
                     {"x": 280, "y": 450, "width": 40, "height": 40, "brightness": 1}]}

5. **A window that's laid out in tiles gives more light than the same window whole,** since sunbeams
   add up. In that room, end the pole at [300, 100], and have just a window of 96 by 96 at (252, 32).
   On day 30, seeds 1 to 8 have 332 to 389 segments. With the window as 36 tiles of 16 pixels, they
   have 594 to 814, and with the whole window listed twice, 501 to 615.
6. **Walls of small tiles take a lot of memory.** A room of 1,920 by 1,080, with its left and right
   thirds solid, takes 0.1 seconds and 15 MB with two walls. In 4-pixel tiles, the same vine takes 12
   seconds and 2 GB. At 7,680 by 4,320, 8-pixel tiles take 31 seconds and 1.9 GB, and 16-pixel ones
   6 seconds and 52 MB.
7. **Young leaves stop unfolding before the cut that takes them.** On day 33, 6 of the dungeon's 39
   leaves differ from those of a dungeon without the pruning of day 34. The stems are in the same
   places.

### Tried, with nothing wrong

- 300 random prunings in the two samples, on first and last days too, checked from the SVG alone.
  Each ring is on its day, and at the nearest living stem or the longest stem's last third.
- Chromium's pixels for four cells of a 10-frame sheet, whole and in each layer, at `--thickness 250`.
  They match the stills to 3 levels in 255, and `front` over `behind` matches `vine` exactly.
- With 40 seeds each, the samples mirrored, and the dungeon's poles reversed or listed both ways.
  Also a trellis, a zigzag, rungs, a pole through a wall or a 20-pixel hatch, a pole down to a lit
  floor, 10-pixel openings, and slanting shafts of 1-pixel steps beside a crack. At least 34 seeds
  found the light in each.
- Options before the scene, `-oFILE`, `--out=FILE` and `--`. File names that were odd, very long or
  not UTF-8. `--out` as a named pipe, as standard output that's being appended to, or in a missing
  folder. Seeds that were negative or too large, and fractions, nulls and unknown fields in a scene.
