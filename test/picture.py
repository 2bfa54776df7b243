#!/usr/bin/env python3
# Checks the rules on what the built program's SVG shows, in the sample rooms and in generated ones.
# This covers the step that no proof does, from the vine's history to the file.
import collections
import json
import math
import os
import random

from replay import TICKS_PER_DAY, Picture

SCENES = os.path.join(os.path.dirname(os.path.abspath(__file__)), "..", "scenes")


def check_animations(picture):
    animations = [element for element in picture.svg.iter() if element.get("keyTimes")]
    assert len({element.get("dur") for element in animations}) <= 1, "all loop together"
    for element in animations:
        times = [float(time) for time in element.get("keyTimes").split(";")]
        assert times[0] == 0 and times[-1] == 1 and times == sorted(times), element.attrib
        assert len(times) == len(element.get("values").split(";"))


def check_walls(picture):
    # A gliding segment stays in the box around its two poses, so this covers every moment.
    scene = picture.scene
    for stem in picture.stems:
        assert max(width for [width] in stem.width.values) <= 100
        frames = [stem.points(tick) for tick in stem.outline.ticks]
        for before, after in zip(frames, frames[1:]):
            for i in range(stem.size):
                xs, ys = zip(*before[i : i + 2], *after[i : i + 2])
                left, right, top, bottom = min(xs), max(xs), min(ys), max(ys)
                assert 5 <= left and right <= scene["width"] - 5, "a stem leaves the room"
                assert 5 <= top and bottom <= scene["height"] - 5, "a stem leaves the room"
                for wall in scene["walls"]:
                    assert (
                        right <= wall["x"] - 5
                        or left >= wall["x"] + wall["width"] + 5
                        or bottom <= wall["y"] - 5
                        or top >= wall["y"] + wall["height"] + 5
                    ), f"a stem is in {wall}"


def holds(parent, index, stem):
    """Whether `stem` starts at that point of `parent`, and never outlasts it."""
    # Everything moves in straight lines between keys, so what holds at the keys always does.
    ticks = {stem.born - 1, *stem.outline.ticks, *parent.outline.ticks}
    return (
        parent.born < stem.born
        and all(
            math.dist(parent.points(tick)[index], stem.points(tick)[0]) < 1e-6
            for tick in ticks
            if tick >= stem.born - 1
        )
        and all(
            stem.opacity.at(tick) <= parent.opacity.at(tick)
            for tick in stem.opacity.ticks + parent.opacity.ticks
        )
        and all(width > 0 for [width] in parent.width.values[parent.width.ticks.index(parent.born) :])
    )


def check_one_piece(picture):
    """Each stem starts at the root, or on an older stem, for as long as it can be seen."""
    root = picture.stems[0].points(0)[0]
    assert all(abs(found - asked) <= 5 for found, asked in zip(root, picture.scene["root"]))

    stems_at = collections.defaultdict(list)
    for stem in picture.stems:
        start, *ends = stem.points(picture.end)
        is_rooted = all(stem.points(tick)[0] == root for tick in stem.outline.ticks)
        is_held = any(holds(parent, index, stem) for parent, index in stems_at[start])
        assert is_rooted or is_held, f"the stem at {start} comes loose"
        for index, end in enumerate(ends, 1):
            stems_at[end].append((stem, index))


def check_cut_to_the_ground(scene):
    # Aim at the first segment itself, since a runner along the floor may pass nearer to the root.
    x, y = scene["root"]
    stems = Picture({**scene, "days": 40, "prunings": [{"day": 30, "at": [x, y - 7]}]}).stems
    before, after = 30 * TICKS_PER_DAY - 0.5, 31 * TICKS_PER_DAY
    assert sum(stem.is_visible(before) for stem in stems) > 20
    assert not any(stem.is_visible(before) and stem.is_visible(after) for stem in stems)
    assert any(stem.is_visible(after) for stem in stems), "the seed's bud grows"


def check(scene):
    try:
        picture = Picture(scene)
        assert not any(stem.is_visible(0) for stem in picture.stems)
        check_animations(picture)
        check_walls(picture)
        check_one_piece(picture)
    except AssertionError:
        print("In this scene:", json.dumps(scene))
        raise
    return picture


def generated_room(seed):
    """A room with thin walls and specks, poles that run through them, and prunings."""
    rng = random.Random(seed)
    width, height, days = rng.randint(120, 320), rng.randint(120, 320), rng.randint(20, 60)

    def place():
        return [rng.randint(0, width), rng.randint(0, height)]

    # Walls keep out of the strips at the top and the bottom, where the opening and the root are.
    def wall():
        thin, long = rng.choice([1, 1, 2, 12]), rng.randint(1, 80)
        across, down = rng.choice([(thin, long), (long, thin), (thin, thin)])
        x, y = rng.randint(0, width - across), rng.randint(10, height - 15 - down)
        return {"x": x, "y": y, "width": across, "height": down}

    opening = {"x": rng.randint(0, width - 40), "y": 0, "width": 40, "height": 10}
    poles = [{"from": place(), "to": place()} for _ in range(rng.randint(0, 5))]
    return {
        "width": width,
        "height": height,
        "days": days,
        "seed": seed,
        "root": [rng.randint(0, width), height],
        "walls": [wall() for _ in range(rng.randint(2, 12))],
        "poles": [pole for pole in poles if pole["from"] != pole["to"]],
        "openings": [{**opening, "slant": rng.randint(-60, 60), "brightness": rng.choice([20, 100, 300])}],
        "prunings": [
            {"day": rng.randint(1, days), "at": rng.choice([None, place()])} for _ in range(rng.randint(0, 4))
        ],
    }


for name in sorted(os.listdir(SCENES)):
    with open(os.path.join(SCENES, name)) as file:
        scene = json.load(file)
    for seed in (1, 2, 3):
        assert len(check({**scene, "seed": seed}).stems) > 100
    check_cut_to_the_ground(scene)

pictures = [check(generated_room(seed)) for seed in range(60)]
assert sum(len(picture.stems) for picture in pictures) > 3000, "the rooms have real vines in them"
