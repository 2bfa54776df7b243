#!/usr/bin/env python3
# Counts the seeds with which the built program's vine gets past a crack to an opening.
import random

from arrivals import expect_arrivals
from rooms import pole, rect

SKYLIGHT = rect(60, 0, 100, 10)
WINDOW = rect(500, 245, 60, 60)
POLES = [
    pole([110, 400], [120, 280]),
    pole([90, 300], [520, 270]),
    pole([500, 400], [490, 110]),
    pole([520, 140], [100, 90]),
    pole([120, 200], [110, 0]),
]


def under_a_shelf(gap, end=450):
    """A shelf, with a gap above the root, hides the skylight. Poles lead round its end."""
    walls = [rect(0, 200, 100, 26), rect(100 + gap, 200, end - 100 - gap, 26)]
    room = {"width": 600, "height": 400, "days": 100, "root": [100, 400]}
    return {**room, "walls": walls, "poles": POLES, "openings": [SKYLIGHT]}


for gap in range(31):
    expect_arrivals(under_a_shelf(gap), SKYLIGHT)

# A wide gap is still a short cut.
expect_arrivals({**under_a_shelf(20), "days": 30}, SKYLIGHT)

# With no way round, the vine makes for another opening. With none, it still grows toward the glow.
shut_in = {**under_a_shelf(8, end=600), "poles": POLES[:2], "days": 30}
expect_arrivals({**shut_in, "openings": [SKYLIGHT, WINDOW]}, WINDOW)
expect_arrivals({**shut_in, "days": 100}, rect(94, 226, 20, 15))

# A crack doesn't keep the vine from a slit that it can just get into, either.
slit = rect(100, 0, 13, 26)
cracked = under_a_shelf(6)
cracked["walls"] += [rect(0, 0, 100, 26), rect(113, 0, 200, 26)]
expect_arrivals({**cracked, "openings": [slit]}, slit)


def cracked_room(rng):
    """The shelf is in pieces, out of line and with gaps of up to 19 pixels, but there's a way round.

    A gap may be at the room's edge, between two corners, one of a grate's, or have a pole through it.
    """
    scene = under_a_shelf(0)
    end, thickness = rng.choice([450, 580]), rng.choice([1, 8, 26])
    longest, widest = rng.choice([12, 150, 300]), rng.choice([9, 11, 19])
    walls, x, is_high = [], rng.choice([0, rng.randint(5, widest)]), False
    while x < end:
        width = min(rng.randint(1, longest), end - x)
        rise = thickness + rng.randint(0, 10) if is_high else rng.randint(0, 3)
        walls.append(rect(x, 210 - rise, width, thickness))
        x += width + rng.randint(5, widest)
        is_high = not is_high and rng.random() < 0.3

    through = walls[0]["x"] + walls[0]["width"] + 3
    poles = POLES + rng.choice([[], [pole([through, 400], [through, 0])]])

    # The root may be in a narrow pot, and there may be an arrow slit that no stem fits into.
    walls += rng.choice([[], [rect(81, 380, 12, 20), rect(107, 380, 12, 20)]])
    openings = [{**SKYLIGHT, "brightness": rng.choice([50, 100, 400])}]
    if rng.random() < 0.3:
        walls += [rect(0, 300, 30, 20), rect(0, 330, 30, 20)]
        openings.append(rect(0, 320, 30 + rng.randint(0, 4), 10))

    # It gets more time, since a rough shelf is slow to follow, and buds by a crack are served first.
    return {**scene, "days": 200, "walls": walls, "poles": poles, "openings": openings}


for seed in range(60):
    expect_arrivals(cracked_room(random.Random(seed)), SKYLIGHT, least=6, seeds=range(1, 9))
