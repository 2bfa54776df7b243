#!/usr/bin/env python3
# Checks how bright the built program draws sunbeams that overlap.
import json
import math
import random

from replay import SVG, draw, numbers
from rooms import is_in, rect


def beams(scene):
    """Each beam's opacity, and the edges of its outlines, in pixels."""
    found = []
    for path in draw(scene, "--day", 1)[0].findall(SVG + "path[@fill='#fff0b8']"):
        edges = []
        for outline in path.get("d").split("M")[1:]:
            values = [n / 10 for n in numbers(outline)]
            points = list(zip(values[::2], values[1::2]))
            edges += zip(points, points[1:] + points[:1])
        found.append((float(path.get("fill-opacity")), edges))
    return found


def covers(edges, x, y):
    crossed = [(ax, ay, bx, by) for (ax, ay), (bx, by) in edges if (ay <= y) != (by <= y)]
    return sum(1 if ay < by else -1 for ax, ay, bx, by in crossed if ax + (bx - ax) * (y - ay) / (by - ay) > x) != 0


def opacity_at(drawn, x, y):
    return 1 - math.prod(1 - opacity for opacity, edges in drawn if covers(edges, x, y))


ROOM = {"width": 600, "height": 600, "days": 1, "root": [300, 600]}
WINDOW = rect(252, 32, 96, 96)
TILES = [rect(x, y, 16, 16) for x in range(252, 348, 16) for y in range(32, 128, 16)]

# The beam is as bright as the whole window's all the way across, with no stripe between two tiles.
for openings in ([WINDOW], [WINDOW, WINDOW], TILES, TILES[::6]):
    drawn = beams({**ROOM, "openings": openings})
    for x in range(253, 347):
        assert math.isclose(opacity_at(drawn, x + 0.25, 300), 0.2), f"at x = {x} under {json.dumps(openings)}"


def distance_back(area, x, y, slant):
    """How far it is from a point to an area, going against the sun. It's infinite if that misses."""
    near, far = 0, math.inf
    sun = (math.sin(math.radians(slant)), math.cos(math.radians(slant)))
    for at, low, size, speed in zip((x, y), (area["x"], area["y"]), (area["width"], area["height"]), sun):
        first, second = sorted((at - side) / (speed or 1e-12) for side in (low, low + size))
        near, far = max(near, first), min(far, second)
    return near if near < far else math.inf


def beams_over(scene, x, y):
    """The slant and the brightness of each sunbeam that reaches a point."""
    return {
        (opening["slant"], opening["brightness"])
        for opening in scene["openings"]
        if distance_back(opening, x, y, opening["slant"])
        < min(distance_back(wall, x, y, opening["slant"]) for wall in scene["walls"])
    }


def expected_opacity(over):
    brightest = dict(sorted(over))
    return 1 - math.prod(1 - round(0.02 * math.sqrt(brightness), 2) for brightness in brightest.values())


def crowded_room(rng):
    """Openings of two slants touch, overlap and shine through each other, above and below two shelves."""
    slants = [rng.choice([0, 90, -90, 45, rng.randint(-89, 89)]) for _ in range(2)]
    openings = [
        rect(10 * rng.randint(2, 12), rng.choice([0, 10, 20, 70, 80]), rng.choice([10, 20, 33]), rng.choice([10, 20]))
        | {"slant": rng.choice(slants), "brightness": rng.choice([9, 100, 100, 400])}
        for _ in range(rng.randint(2, 12))
    ]
    walls = [rect(rng.randint(0, 120), y, rng.randint(5, 60), 5) for y in (50, 120)]
    return {"width": 180, "height": 180, "days": 1, "root": [90, 180], "walls": walls, "openings": openings}


lit = 0
for seed in range(60):
    rng = random.Random(seed)
    scene = crowded_room(rng)
    drawn = beams(scene)
    for _ in range(150):
        x, y = rng.uniform(2, 178), rng.uniform(2, 178)

        # Openings and walls are drawn over the beams, and a beam's edge may be a pixel out.
        around = [(x + dx, y + dy) for dx in (-1.5, 0, 1.5) for dy in (-1.5, 0, 1.5)]
        if any(is_in(area, *point) for area in scene["openings"] + scene["walls"] for point in around):
            continue
        found = opacity_at(drawn, x, y)
        nearby = [beams_over(scene, *point) for point in around]

        # Two unlike beams that lie side by side may both stop short of the line between them.
        nearby.append(set.intersection(*nearby))
        is_right = any(math.isclose(found, expected_opacity(over), abs_tol=1e-9) for over in nearby)
        assert is_right, f"the opacity is {found:.2f} at {x:.1f}, {y:.1f} in {json.dumps(scene)}"
        lit += found > 0
assert lit > 1000, "the rooms have real beams in them"
