#!/usr/bin/env python3
# Reads the built program's SVG as a viewer would, and checks the rules on what it shows. This covers
# the step that no proof does, from the vine's history to the file.
import bisect
import json
import os
import subprocess
import xml.etree.ElementTree as xml

SVG = "{http://www.w3.org/2000/svg}"
SCENES = os.path.join(os.path.dirname(os.path.abspath(__file__)), "..", "scenes")
TICKS_PER_DAY = 6
REST_TICKS = 60


def draw(scene):
    result = subprocess.run(
        [os.environ["PROGRAM"], "-"], input=json.dumps(scene).encode(), capture_output=True, check=True
    )
    return xml.fromstring(result.stdout)


def numbers(value):
    return [float(word) for word in value.replace("M", "").replace("l", " ").split()]


class Attribute:
    """A numeric attribute of an element, as it changes over the loop."""

    def __init__(self, element, name):
        self.times, self.values = [0, 1], [numbers(element.get(name))] * 2
        for animation in element:
            if animation.get("attributeName") == name:
                self.times = [float(time) for time in animation.get("keyTimes").split(";")]
                self.values = [numbers(value) for value in animation.get("values").split(";")]
        assert len({len(value) for value in self.values}) == 1
        assert self.values[-1] == numbers(element.get(name)), "a still viewer sees the last day"

    def at(self, time):
        i = min(bisect.bisect_right(self.times, time), len(self.times) - 1)
        part = (time - self.times[i - 1]) / (self.times[i] - self.times[i - 1])
        return [a + (b - a) * part for a, b in zip(self.values[i - 1], self.values[i])]


class Stem:
    def __init__(self, path):
        self.outline = Attribute(path, "d")
        self.width = Attribute(path, "stroke-width")
        self.opacity = Attribute(path, "stroke-opacity")

    def is_visible(self, time):
        return self.width.at(time)[0] > 0 and self.opacity.at(time)[0] > 0

    def points(self, time):
        x, y, *steps = self.outline.at(time)
        points = [(x / 10, y / 10)]
        for dx, dy in zip(steps[::2], steps[1::2]):
            x, y = x + dx, y + dy
            points.append((x / 10, y / 10))
        return points


def stems_of(picture):
    return [Stem(path) for path in picture.iter(SVG + "path") if path.get("stroke-opacity") in ("0", "1")]


def check_animations(picture):
    for element in picture.iter():
        if element.get("keyTimes"):
            times = [float(time) for time in element.get("keyTimes").split(";")]
            assert times[0] == 0 and times[-1] == 1 and times == sorted(times), element.attrib
            assert len(times) == len(element.get("values").split(";"))


def check_walls(scene, stems):
    for stem in stems:
        radius = max(width for [width] in stem.width.values) / 20
        keys = stem.outline.times
        for time in keys + [(a + b) / 2 for a, b in zip(keys, keys[1:])]:
            points = stem.points(time)
            middles = [((a[0] + b[0]) / 2, (a[1] + b[1]) / 2) for a, b in zip(points, points[1:])]
            for x, y in points + middles:
                assert radius <= x <= scene["width"] - radius and radius <= y <= scene["height"] - radius
                for wall in scene["walls"]:
                    dx = max(wall["x"] - x, x - wall["x"] - wall["width"], 0)
                    dy = max(wall["y"] - y, y - wall["y"] - wall["height"], 0)
                    assert dx * dx + dy * dy >= radius * radius - 1e-6, f"a stem is in {wall}"


def check_cut_to_the_ground(scene):
    # Aim at the first segment itself, since a runner along the floor may pass nearer to the root.
    x, y = scene["root"]
    scene = {**scene, "days": 40, "prunings": [{"day": 30, "at": [x, y - 7]}]}
    stems = stems_of(draw(scene))
    loop = scene["days"] * TICKS_PER_DAY + REST_TICKS
    before, after = (30 * TICKS_PER_DAY - 0.5) / loop, 31 * TICKS_PER_DAY / loop
    assert sum(stem.is_visible(before) for stem in stems) > 20
    assert not any(stem.is_visible(before) and stem.is_visible(after) for stem in stems)
    assert any(stem.is_visible(after) for stem in stems), "the seed's bud grows"


for name in sorted(os.listdir(SCENES)):
    with open(os.path.join(SCENES, name)) as file:
        scene = json.load(file)
    for seed in (1, 2, 3):
        picture = draw({**scene, "seed": seed})
        stems = stems_of(picture)
        assert len(stems) > 100 and not any(stem.is_visible(0) for stem in stems)
        check_animations(picture)
        check_walls(scene, stems)
    check_cut_to_the_ground(scene)
