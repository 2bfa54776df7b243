# Reads the built program's SVG as a viewer would. Lengths are in pixels, and times are in ticks.
import bisect
import json
import os
import subprocess
import xml.etree.ElementTree as xml

SVG = "{http://www.w3.org/2000/svg}"
TICKS_PER_DAY = 6
REST_TICKS = 60


def numbers(value):
    return [float(word) for word in value.replace("M", "").replace("l", " ").split()]


class Attribute:
    """A numeric attribute of an element, as it changes over a loop of `end` ticks."""

    def __init__(self, element, name, end):
        self.ticks, self.values = [0, end], [numbers(element.get(name))] * 2
        for animation in element:
            if animation.get("attributeName") == name:
                times = [float(time) * end for time in animation.get("keyTimes").split(";")]
                self.ticks = [round(time) for time in times]
                self.values = [numbers(value) for value in animation.get("values").split(";")]
                assert all(abs(time - round(time)) < 0.051 for time in times), "keys fall on ticks"
        assert len({len(value) for value in self.values}) == 1
        assert self.values[-1] == numbers(element.get(name)), "a still viewer sees the last day"

    def at(self, tick):
        i = min(bisect.bisect_right(self.ticks, tick), len(self.ticks) - 1)
        part = (tick - self.ticks[i - 1]) / (self.ticks[i] - self.ticks[i - 1])
        return [a + (b - a) * part for a, b in zip(self.values[i - 1], self.values[i])]


class Stem:
    """One path, which draws a few segments in a row."""

    def __init__(self, path, end):
        self.outline = Attribute(path, "d", end)
        self.width = Attribute(path, "stroke-width", end)
        self.opacity = Attribute(path, "stroke-opacity", end)
        self.born = next(tick for tick, [width] in zip(self.width.ticks, self.width.values) if width)
        self.size = len(self.outline.values[0]) // 2 - 1

    def is_visible(self, tick):
        return self.width.at(tick)[0] > 0 and self.opacity.at(tick)[0] > 0

    def points(self, tick):
        x, y, *steps = self.outline.at(tick)
        points = [(x / 10, y / 10)]
        for dx, dy in zip(steps[::2], steps[1::2]):
            x, y = x + dx, y + dy
            points.append((x / 10, y / 10))
        return points


class Picture:
    def __init__(self, scene):
        command = [os.environ["PROGRAM"], "-"]
        result = subprocess.run(command, input=json.dumps(scene).encode(), capture_output=True)
        assert result.returncode == 0, result.stderr
        self.scene = scene
        self.svg = xml.fromstring(result.stdout)
        self.end = scene["days"] * TICKS_PER_DAY + REST_TICKS
        paths = [path for path in self.svg.iter(SVG + "path") if path.get("stroke-opacity") in ("0", "1")]
        self.stems = sorted((Stem(path, self.end) for path in paths), key=lambda stem: stem.born)
