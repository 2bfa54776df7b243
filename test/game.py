#!/usr/bin/env python3
# Checks that what's exported for a game shows the very vine of the full time-lapse, whose own rules
# are checked by picture.py.
import functools
import json
import math
import xml.etree.ElementTree as xml
from itertools import accumulate

from replay import SVG, TICKS_PER_DAY, Picture, draw, shapes, stem_paths
from rooms import DUNGEON, TOWER, WELL, generated_room


@functools.cache
def has_died(scene_text):
    """Whether the whole time-lapse ends with every stem withered or cut off."""
    return all(min(stem.withered, stem.gone) < math.inf for stem in Picture(json.loads(scene_text)).stems)


def export(scene, *options):
    """Runs the program, which has to warn just when it draws no stem, and just when the vine dies."""
    svg, messages = draw(scene, *options)
    assert messages.count("no stem to show") == (0 if stem_paths(svg) else 1), (options, messages)
    assert messages.count("the vine has died") == has_died(json.dumps(scene)), (options, messages)
    return svg


def size(svg):
    return (int(svg.get("width")), int(svg.get("height")))


def drawn(svg):
    return [element for element in svg if element.tag not in (SVG + "title", SVG + "defs")]


def texts(elements):
    return [xml.tostring(element).strip() for element in elements]


def is_fading(element):
    return element.find(SVG + "animate[@attributeName='opacity']") is not None


def check_layers(picture, *options):
    """The layers are the two groups that the whole picture has around its poles, and nothing else."""
    behind, front = filter(is_fading, picture.svg)
    assert not behind.findall(f".//{SVG}use"), "a leaf or a flower is behind"
    assert len(stem_paths(behind)) + len(stem_paths(front)) == len(picture.stems)
    for layer, groups in [("behind", [behind]), ("front", [front]), ("vine", [behind, front])]:
        svg = export(picture.scene, "--layer", layer, *options)
        assert svg.attrib == picture.svg.attrib and texts(drawn(svg)) == texts(groups), layer


def check_once(scene, *options):
    """It's the loop without the groups that fade, and with each animation held at its end."""
    loop, once = export(scene, *options), export(scene, "--once", *options)
    for element in loop.iter():
        element.attrib = dict(("fill", "freeze") if pair[0] == "repeatCount" else pair for pair in element.items())
    unfaded = [part for element in drawn(loop) for part in (element[1:] if is_fading(element) else [element])]
    assert once.attrib == loop.attrib and texts(drawn(once)) == texts(unfaded)


def seen(lapse, tick):
    """The shapes of a time-lapse that can be seen at a tick, each with how it looks."""
    for shape in lapse:
        look = shape.at(tick)
        if all(any(look[kind]) for kind in ("stroke-width", "stroke-opacity", "scale") if kind in look):
            while shape.is_stem and look["d"][-2:] == [0, 0]:
                del look["d"][-2:]  # This segment has yet to grow.
            yield shape, look


def check_moment(still, lapse, tick):
    """A still has just what can be seen, in the same order. Its stems are exactly in place."""
    assert not any("animate" in element.tag for element in still.iter())
    found, expected = list(shapes(still, 1)), list(seen(lapse, tick))
    assert len(found) == len(expected), f"at tick {tick}, {len(found)} shapes for {len(expected)}"
    for shape, (original, look) in zip(found, expected):
        assert (shape.tag, shape.fixed, shape.changing.keys()) == (original.tag, original.fixed, look.keys())
        for kind, value in shape.at(0).items():
            rounding = {"d": 0, "translate": 0, "stroke": 0.5, "fill": 0.5}.get(kind, 0.00005)
            errors = [abs(a - b) for a, b in zip(value, look[kind], strict=True)]
            assert max(errors) <= rounding + 1e-9, f"at tick {tick}, {kind} is {value}, and not {look[kind]}"


def check_stills(scene, days, *options):
    whole = export(scene, *options)
    lapse = list(shapes(whole, (scene["days"] + 10) * TICKS_PER_DAY))
    for day in days:
        still = export(scene, "--day", day, *options)
        assert still.attrib == whole.attrib and texts(still.find(SVG + "defs")) == texts(whole.find(SVG + "defs"))
        check_moment(still, lapse, day * TICKS_PER_DAY)


def check_sheet(scene, frames, *options):
    """Each cell is a window onto the still of its moment, and hides whatever reaches beyond it."""
    whole, sheet = export(scene, *options), export(scene, "--frames", frames, *options)
    (width, height), columns = size(whole), math.ceil(math.sqrt(frames))
    across, down = size(sheet)
    assert (across, down) == (columns * width, math.ceil(frames / columns) * height)
    assert sheet.get("viewBox") == f"0 0 {10 * across} {10 * down}" and len(drawn(sheet)) == frames

    definitions = {"#" + element.get("id"): element for element in sheet.find(SVG + "defs")}
    assert len(definitions) == len(sheet.findall(".//*[@id]")), "an id is used twice"
    assert set(texts(whole.find(SVG + "defs"))) <= set(texts(definitions.values()))

    end = (scene["days"] + 10) * TICKS_PER_DAY
    lapse = list(shapes(whole, end))
    for index, cell in enumerate(drawn(sheet)):
        row, column = divmod(index, columns)
        place = [int(cell.get(name)) / 10 for name in ("x", "y", "width", "height")]
        assert place == [column * width, row * height, width, height]
        assert (cell.tag, cell.get("viewBox"), cell.get("overflow")) == (SVG + "svg", whole.get("viewBox"), "hidden")
        cell[:] = [part for each in cell for part in definitions.get(each.get("href"), [each])]
        check_moment(cell, lapse, math.ceil((index + 1) * end / frames))


def eventful_days(scene):
    cuts = [pruning["day"] + later for pruning in scene.get("prunings", []) for later in (0, 1)]
    return {1, *cuts, scene["days"], scene["days"] + 9, scene["days"] + 10}


def check_exports_after_a_fatal_cut():
    """The second cut leaves no bud. Its stems last until the day ends, and its leaves a little longer."""
    cuts = [{"day": day, "at": [100, 143]} for day in (1, 8)]
    scene = {"width": 200, "height": 150, "root": [100, 150], "days": 12, "prunings": cuts}
    on_the_day, next_day, last = (export(scene, "--layer", "vine", "--day", day) for day in (8, 9, 22))
    assert stem_paths(on_the_day) and all(path.get("stroke-opacity") == "1" for path in stem_paths(on_the_day))
    assert {shape.tag for shape in shapes(next_day, 1)} == {"use"} and not list(shapes(last, 1))
    assert not stem_paths(export(scene, "--day", 9))

    # Only a sheet with no stem in any frame gets the warning.
    assert not stem_paths(export(scene, "--frames", 2)) and stem_paths(export(scene, "--frames", 3))


def check_every_ending():
    """A vine in the dark dies on some day, and one that's cut to the ground on the last day is dead too."""
    dark = {"width": 200, "height": 150, "root": [100, 150]}
    endings = [{**dark, "days": days} for days in range(1, 16)]
    endings += [{**dark, "days": 3, "prunings": [{"day": day, "at": [100, 150]}]} for day in (2, 3)]
    for scene in endings:
        for options in (["--once"], ["--day", 1], ["--layer", "behind"], ["--frames", 2, "--thickness", 50]):
            export(scene, *options)
    assert [has_died(json.dumps(endings[i])) for i in (0, -3, -2, -1)] == [False, True, False, True]


def check_on_the_vine(still):
    """Without the time-lapse to go by: all stems but the first, and all leaves and flowers, are on a stem."""
    starts, ends, ornaments = set(), set(), set()
    for shape in shapes(still, 1):
        if shape.is_stem:
            outline = shape.at(0)["d"]
            start, *rest = zip(accumulate(outline[::2]), accumulate(outline[1::2]))
            starts.add(start)
            ends.update(rest)
        elif shape.tag == "use":
            ornaments.add(tuple(shape.at(0)["translate"][:2]))
    assert len(starts - ends) <= 1, "a stem is loose"
    assert ornaments <= ends, "a leaf or a flower is in the air"


def check_samples():
    still = export(DUNGEON, "--layer", "vine", "--day", 50)
    assert size(still) == (952, 672) and stem_paths(still)
    assert all(shape.is_stem or shape.tag == "use" for shape in shapes(still, 1))

    sheet = export(DUNGEON, "--layer", "front", "--frames", 10)
    stills = [export(DUNGEON, "--layer", "front", "--day", day) for day in range(10, 101, 10)]
    assert size(sheet) == (3808, 2016)
    assert [texts(cell) for cell in drawn(sheet)] == [texts(drawn(still)) for still in stills]

    # The dungeon's vine is cut on day 34.
    before, after = (export(DUNGEON, "--day", day) for day in (34, 35))
    assert len(stem_paths(after)) < len(stem_paths(before))
    assert len(after.findall(f".//{SVG}use")) >= len(before.findall(f".//{SVG}use")), "its leaves are still falling"

    nothing = export(WELL, "--layer", "behind", "--day", 90)
    assert size(nothing) == (752, 672) and not list(shapes(nothing, 1))


def check(scene):
    try:
        picture = Picture(scene)
        check_layers(picture)
        check_once(scene)
        check_once(scene, "--layer", "vine")
        check_stills(scene, eventful_days(scene))
        check_on_the_vine(export(scene, "--day", scene["days"] + 10))
        for layer in ("vine", "behind", "front"):
            check_stills(scene, [scene["days"] // 2], "--layer", layer)
            check_sheet(scene, 2, "--layer", layer)
        check_sheet(scene, 1 + scene["days"] % 23)
        thickness = ("--thickness", [25, 170, 400][scene["days"] % 3])
        check_layers(Picture(scene, *thickness), *thickness)
        check_once(scene, *thickness)
        check_stills(scene, eventful_days(scene), *thickness)
        check_sheet(scene, 7, *thickness)
    except Exception:
        print("In this scene:", json.dumps(scene))
        raise


for scene in [DUNGEON, WELL, TOWER, *map(generated_room, range(20))]:
    check(scene)
check_samples()
check_exports_after_a_fatal_cut()
check_every_ending()

# The first has every tick, and some twice. The second has the end, where falling leaves are hurried away.
check_sheet({**DUNGEON, "days": 6, "prunings": [{"day": 4}]}, 100)
check_sheet(TOWER, 100, "--layer", "vine")

# The dungeon's stout vine is held back by its walls, even in a layer that leaves them out.
check_layers(Picture(DUNGEON, "--thickness", 400), "--thickness", 400)
check_sheet(DUNGEON, 20, "--thickness", 400, "--layer", "vine")
