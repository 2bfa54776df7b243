#!/usr/bin/env python3
# Counts the seeds with which the built program's vine climbs poles that meet end to end.
import math

from arrivals import expect_arrivals
from rooms import pole, rect


def end_to_end(places):
    places = [[round(x), round(y)] for x, y in places]
    return [pole(start, end) for start, end in zip(places, places[1:]) if start != end]


def expect_a_climb(root, poles, opening):
    room = {"width": 600, "height": 400, "days": 30, "root": root}
    expect_arrivals({**room, "poles": poles, "openings": [opening]}, opening, least=36)


def upright(length):
    return end_to_end((300, y) for y in [*range(400, 0, -length), 0])


def arch(pieces):
    angles = [math.pi / 2 * piece / pieces for piece in range(pieces + 1)]
    return end_to_end((400 - 300 * math.cos(angle), 400 - 300 * math.sin(angle)) for angle in angles)


for length in [*range(1, 42), 64, 133, 399, 400]:
    expect_a_climb([300, 400], upright(length), rect(270, 0, 60, 10))
for pieces in (8, 24, 32, 64, 128):
    expect_a_climb([100, 400], arch(pieces), rect(380, 70, 60, 60))
