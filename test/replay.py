# Reads the built program's SVG as a viewer would. Lengths are in pixels, and times are in ticks.
import bisect
import math
import re
import xml.etree.ElementTree as xml

from program import run

SVG = "{http://www.w3.org/2000/svg}"
TICKS_PER_DAY = 6
REST_TICKS = 60
DRYING_COLOR = "#9c9440"

# What may be animated in each kind of shape.
CHANGING = {
    "stem": ["d", "stroke", "stroke-width", "stroke-opacity"],
    "use": ["translate", "scale", "fill"],
    "circle": ["r", "stroke-width"],
}


def numbers(value):
    return [float(word) for word in re.findall(r"-?[0-9.]+", value)]


def channels(color):
    """The red, green and blue of a color such as #43913d."""
    return list(bytes.fromhex(color[1:]))


class Attribute:
    """A numeric attribute of an element, as it changes over a loop of `end` ticks."""

    def __init__(self, element, name, end, parse=numbers):
        self.ticks, self.values = [0, end], [parse(element.get(name))] * 2
        for animation in element:
            if animation.get("attributeName") == name:
                times = [float(time) * end for time in animation.get("keyTimes").split(";")]
                self.ticks = [round(time) for time in times]
                self.values = [parse(value) for value in animation.get("values").split(";")]
                assert all(abs(time - round(time)) < 0.051 for time in times), "keys fall on ticks"
        assert len({len(value) for value in self.values}) == 1
        if name != "r":  # A cut's ring ends with no width, so its last radius doesn't show.
            assert self.values[-1] == parse(element.get(name)), "a still viewer sees the last day"

    def at(self, tick):
        i = min(bisect.bisect_right(self.ticks, tick), len(self.ticks) - 1)
        part = (tick - self.ticks[i - 1]) / (self.ticks[i] - self.ticks[i - 1])
        return [a + (b - a) * part for a, b in zip(self.values[i - 1], self.values[i])]


class Stem:
    """One path, which draws a few segments in a row."""

    def __init__(self, path, end):
        self.outline = Attribute(path, "d", end)
        self.width = Attribute(path, "stroke-width", end)
        self.opacity = Attribute(path, "stroke-opacity", end)
        self.color = Attribute(path, "stroke", end, channels)
        self.born = next(tick for tick, [width] in zip(self.width.ticks, self.width.values) if width)
        self.size = len(self.outline.values[0]) // 2 - 1
        frames = list(zip(self.outline.ticks, self.outline.values))
        self.births = [
            next(tick for tick, outline in frames if any(outline[2 * i + 2 : 2 * i + 4]))
            for i in range(self.size)
        ]

        # Both are infinite if it never happens. A stem takes its drying color two days after it withers.
        keys = zip(self.opacity.ticks, self.opacity.values)
        self.gone = next((tick for tick, [opacity] in keys if opacity == 0), math.inf)
        self.withered = math.inf
        for animation in path.findall(SVG + "animate[@attributeName='stroke']"):
            for time, color in zip(animation.get("keyTimes").split(";"), animation.get("values").split(";")):
                if color == DRYING_COLOR:
                    self.withered = round(float(time) * end) - 2 * TICKS_PER_DAY

    def is_visible(self, tick):
        return self.width.at(tick)[0] > 0 and self.opacity.at(tick)[0] > 0

    def points(self, tick):
        x, y, *steps = self.outline.at(tick)
        points = [(x / 10, y / 10)]
        for dx, dy in zip(steps[::2], steps[1::2]):
            x, y = x + dx, y + dy
            points.append((x / 10, y / 10))
        return points


class Ornament:
    """A leaf or a flower, which `group` places."""

    def __init__(self, group, shape, end):
        self.translation = Attribute(group, "transform", end)
        self.scale = Attribute(shape, "transform", end)
        self.color = Attribute(shape, "fill", end, channels) if shape.get("fill") else None

    def place(self, tick):
        x, y, *_ = self.translation.at(tick)
        return (x / 10, y / 10)

    def size(self, tick):
        return self.scale.at(tick)[0]


class Cut:
    """The ring that marks a cut. It starts to spread two ticks early."""

    def __init__(self, circle, end):
        self.place = (int(circle.get("cx")) / 10, int(circle.get("cy")) / 10)
        self.tick = round(float(circle[0].get("keyTimes").split(";")[1]) * end) + 2


class Shape:
    """Anything that's painted, with the attributes of the groups around it and then its own."""

    def __init__(self, lineage, end):
        self.tag = lineage[-1].tag.removeprefix(SVG)
        self.is_stem = bool(stem_paths(lineage[-1]))
        self.fixed, self.changing = [], {}
        for element in lineage:
            for name, value in element.items():
                kind = value.partition("(")[0] if name == "transform" else name
                if kind in CHANGING.get("stem" if self.is_stem else self.tag, []):
                    self.changing[kind] = Attribute(element, name, end, channels if value[0] == "#" else numbers)
                else:
                    self.fixed.append((name, value))

    def at(self, tick):
        return {kind: attribute.at(tick) for kind, attribute in self.changing.items()}


def shapes(parent, end, groups=()):
    """All that's painted in `parent`, from the bottom up."""
    for element in parent:
        if element.tag == SVG + "g":
            yield from shapes(element, end, (*groups, element))
        elif element.tag.removeprefix(SVG) not in ("title", "defs", "animate", "animateTransform"):
            yield Shape((*groups, element), end)


def draw(scene, *options):
    """Runs the program, and returns its SVG and its warnings."""
    svg, warnings = run(scene, *options)
    return xml.fromstring(svg), warnings


def stem_paths(svg):
    return [path for path in svg.iter(SVG + "path") if path.get("stroke-opacity") and not path.get("fill")]


class Picture:
    def __init__(self, scene, *options):
        self.scene = scene
        self.svg, _ = draw(scene, *options)
        self.end = scene["days"] * TICKS_PER_DAY + REST_TICKS
        paths = stem_paths(self.svg)
        self.stems = sorted((Stem(path, self.end) for path in paths), key=lambda stem: stem.born)
        self.cuts = [Cut(circle, self.end) for circle in self.svg.findall(SVG + "circle")]
        self.leaves, self.flowers = [], []
        for group in self.svg.iter(SVG + "g"):
            if group.get("transform", "").startswith("translate"):
                [shape] = group.iter(SVG + "use")
                kind = self.leaves if shape.get("href") == "#leaf" else self.flowers
                kind.append(Ornament(group, shape, self.end))
