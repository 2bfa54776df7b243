#!/usr/bin/env python3
# Checks how bright the built program draws sunbeams that overlap.
import json
import math

from arrivals import rect
from replay import SVG, draw, numbers


def beams(scene):
    """Each beam's opacity, and the edges of its outlines, in pixels."""
    found = []
    for path in draw(scene, "--day", 1)[0].findall(SVG + "path[@fill='#fff0b8']"):
        edges = []
        for outline in path.get("d").split("M")[1:]:
            values = [n / 10 for n in numbers(outline)]
            points = list(zip(values[::2], values[1::2]))
            edges += zip(points, points[1:] + points[:1])
        found.append((float(path.get("fill-opacity")), edges))
    return found


def covers(edges, x, y):
    crossed = [(ax, ay, bx, by) for (ax, ay), (bx, by) in edges if (ay <= y) != (by <= y)]
    return sum(1 if ay < by else -1 for ax, ay, bx, by in crossed if ax + (bx - ax) * (y - ay) / (by - ay) > x) != 0


def opacity_at(drawn, x, y):
    return 1 - math.prod(1 - opacity for opacity, edges in drawn if covers(edges, x, y))


ROOM = {"width": 600, "height": 600, "days": 1, "root": [300, 600]}
WINDOW = rect(252, 32, 96, 96)
TILES = [rect(x, y, 16, 16) for x in range(252, 348, 16) for y in range(32, 128, 16)]

# The beam is as bright as the whole window's all the way across, with no stripe between two tiles.
for openings in ([WINDOW], [WINDOW, WINDOW], TILES, TILES[::6]):
    drawn = beams({**ROOM, "openings": openings})
    for x in range(253, 347):
        assert math.isclose(opacity_at(drawn, x + 0.25, 300), 0.2), f"at x = {x} under {json.dumps(openings)}"
