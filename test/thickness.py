#!/usr/bin/env python3
# Checks --thickness on what the built program's time-lapse shows. game.py checks that the other
# forms show the same.
import json
import math
import xml.etree.ElementTree as xml
from itertools import combinations

from replay import SVG, Picture, draw, stem_paths
from rooms import DUNGEON, TOWER, WELL, generated_room, pole, rect, sides

# The vine starts in midair, and keeps well away from the room's edges.
OPEN = {"width": 800, "height": 900, "days": 40, "root": [400, 600], "walls": []}
OPEN["poles"] = [pole([400, 600], [420, 200])]
OPEN["openings"] = [rect(370, 170, 100, 70)]


def distance_to_line(point, start, end):
    point, start, end = complex(*point), complex(*start), complex(*end)
    along = 0 if start == end else min(max(((point - start) / (end - start)).real, 0), 1)
    return abs(start + along * (end - start) - point)


def leeway(scene, lines):
    """Twice the distance from the lines to a wall or the room's edge. picture.py checks that none crosses one."""
    points = {point for line in lines for point in line}
    least = min(min(x, y, scene["width"] - x, scene["height"] - y) for x, y in points)
    for wall in scene["walls"]:
        left, top, right, bottom = sides(wall)
        gap = min(math.hypot(max(left - x, 0, x - right), max(top - y, 0, y - bottom)) for x, y in points)
        if gap < 40:
            corners = [(x, y) for x in (left, right) for y in (top, bottom)]
            gap = min(gap, *(distance_to_line(corner, *line) for corner in corners for line in lines))
        least = min(least, gap)
    return 2 * least


def leeway_at_moments(scene, stem):
    """At three moments in each move. It's still between moves."""
    ticks = stem.outline.ticks
    moments = [start + (end - start) * third / 3 for start, end in zip(ticks, ticks[1:]) for third in (1, 2, 3)]
    return [(moment, leeway(scene, list(zip(at, at[1:])))) for moment in moments for at in [stem.points(moment)]]


def leeway_in_moves(scene, stem):
    """For each move, its last tick and the leeway of the outlines that its segments sweep."""
    moves = []
    for start, end in zip(stem.outline.ticks, stem.outline.ticks[1:]):
        before, after = stem.points(start), stem.points(end)
        lines = [line for i in range(stem.size) for line in combinations(before[i : i + 2] + after[i : i + 2], 2)]
        moves.append((end, leeway(scene, lines)))
    return moves


def width(stem, tick):
    return stem.width.at(tick)[0] / 10


def without_widths(svg):
    svg = xml.fromstring(xml.tostring(svg))
    for path in stem_paths(svg):
        del path.attrib["stroke-width"]
        path.remove(path.find(SVG + "animate[@attributeName='stroke-width']"))
    return xml.tostring(svg)


def check(scene, percents):
    """Returns how many stems end up narrower than was asked."""
    usual, held_back = Picture(scene), 0
    leeways = [(leeway_at_moments(scene, stem), leeway_in_moves(scene, stem)) for stem in usual.stems]
    for percent in percents:
        picture, case = Picture(scene, "--thickness", percent), f"at {percent}% in {json.dumps(scene)}"
        assert without_widths(picture.svg) == without_widths(usual.svg), f"more than widths change {case}"
        for stem, natural, (moments, moves) in zip(picture.stems, usual.stems, leeways, strict=True):
            assert stem.born == natural.born and stem.width.values == sorted(stem.width.values), case
            for moment, most in moments:
                assert width(stem, moment) <= most + 1e-6, f"a stem is in a wall at tick {moment} {case}"

            # Both widths run straight between their keys, so any gap between them is widest at one.
            keys = {*stem.width.ticks, *natural.width.ticks, *stem.outline.ticks}
            for tick in sorted({min(key + later, picture.end) for key in keys for later in (0, 1)}):
                asked = width(natural, tick) * percent / 100
                most = min(most for end, most in moves if tick <= end)
                least = min(asked - 0.05, most - 0.15)  # A limit is rounded down, and any other width to the nearest.
                assert least - 1e-6 <= width(stem, tick) <= asked + 0.05 + 1e-6, f"a wrong width at tick {tick} {case}"
            held_back += width(stem, picture.end) < asked - 0.1
    return held_back


def widest(svg):
    return max(float(path.get("stroke-width")) for path in stem_paths(svg)) / 10


def check_widest_stems():
    """The widest stem has a known width, in a still, a layer, a time-lapse and a sheet."""
    assert widest(draw(DUNGEON, "--thickness", 50, "--day", 100)[0]) == 5
    assert widest(draw(OPEN, "--layer", "vine", "--day", 50)[0]) == 8.3
    assert widest(draw(OPEN, "--thickness", 300, "--layer", "vine", "--day", 50)[0]) == 24.9
    assert widest(draw({**DUNGEON, "days": 10, "prunings": []}, "--thickness", 200, "--once")[0]) == 8
    assert widest(draw(OPEN, "--thickness", 400, "--frames", 4)[0][-1]) == 33.2


check_widest_stems()
assert check(OPEN, [25, 99, 101, 400]) == 0 and check(DUNGEON, [25, 50]) == 0
assert all(check(scene, [110, 400]) > 0 for scene in (DUNGEON, WELL, TOWER))

# In the longest runs, a stem's width takes many days from one key to the next.
check({**generated_room(3), "days": 600}, [400])
assert sum(check(generated_room(seed), [25 + 15 * seed, 400]) for seed in range(25)) > 400, "few stems meet a wall"
