#!/usr/bin/env python3
# Checks the rules on what the built program's SVG shows, in the sample rooms and in generated ones.
# This covers the step that no proof does, from the vine's history to the file.
import collections
import json
import math

from replay import SVG, TICKS_PER_DAY, Picture, numbers
from rooms import DUNGEON, SAMPLES, TOWER, generated_room, is_in, rect, sides

# In ticks: how long a cut stem takes to fade, and when a withered one drops its leaves and crumbles.
CUT_FADE = 3
LEAF_FALL = 4 * TICKS_PER_DAY
CRUMBLING = 16 * TICKS_PER_DAY

# A segment's age when its leaf is fully open, and when its flower starts to open.
UNFOLDING = 8 * TICKS_PER_DAY
FLOWERING = 7 * TICKS_PER_DAY


def check_animations(picture):
    animations = [element for element in picture.svg.iter() if element.get("keyTimes")]
    assert len({element.get("dur") for element in animations}) <= 1, "all loop together"
    for element in animations:
        times = [float(time) for time in element.get("keyTimes").split(";")]
        assert times[0] == 0 and times[-1] == 1 and times == sorted(times), element.attrib
        assert len(times) == len(element.get("values").split(";"))


def drawn_rects(picture, fill):
    elements = picture.svg.findall(f"{SVG}rect[@fill='{fill}']")
    return [rect(*(int(each.get(name)) / 10 for name in ("x", "y", "width", "height"))) for each in elements]


def check_room(picture):
    """Walls, poles and openings are drawn where the scene has them."""
    scene, find = picture.scene, picture.svg.findall
    edges = (0, 0, scene["width"], scene["height"])
    frame, *walls = drawn_rects(picture, "url(#stone)")
    assert sides(frame) == (-26, -26, scene["width"] + 26, scene["height"] + 26)
    assert walls == scene["walls"]

    poles = [[n / 10 for n in numbers(path.get("d"))] for path in find(SVG + "path[@stroke='#96704a']")]
    assert poles == [pole["from"] + pole["to"] for pole in scene.get("poles", [])]

    # An opening at the room's edge goes on through the frame.
    assert [sides(gap) for gap in drawn_rects(picture, "#fff3c4")] == [
        tuple(outer if side == edge else side for side, edge, outer in zip(sides(opening), edges, sides(frame)))
        for opening in scene["openings"]
    ]


def check_light(picture):
    """Each ray runs at its slant from an opening to the first wall. Daylight glows, and walls don't."""
    scene = picture.scene
    room, walls = rect(0, 0, scene["width"], scene["height"]), scene["walls"]
    beams = picture.svg.findall(SVG + "path[@fill='#fff0b8']")
    assert len(beams) == len(scene["openings"])
    for beam, opening in zip(beams, scene["openings"]):
        outline = [n / 10 for n in numbers(beam.get("d"))]
        points = list(zip(outline[::2], outline[1::2]))
        slant = math.radians(opening.get("slant", 0))
        for (x, y), end in zip(points[: len(points) // 2], reversed(points)):
            length = math.dist((x, y), end)
            ray = [(x + far * math.sin(slant), y + far * math.cos(slant)) for far in [*range(int(length)), length]]
            assert is_in(opening, x, y, 0.2) and math.dist(ray[-1], end) < 0.2 and is_in(room, *end, 0.2)
            assert not any(is_in(wall, *point, -0.2) for wall in walls for point in ray), "a ray crosses a wall"
            assert not is_in(room, *end, -0.2) or any(is_in(wall, *end, 0.2) for wall in walls), "a ray stops short"

    # The glow is drawn in strips of 5-pixel cells, and its first veil is the widest.
    veil = picture.svg.find(f"{SVG}g[@fill='#ffd98a']/{SVG}path")
    runs = [] if veil is None else [numbers(run) for run in veil.get("d").split("M")[1:]]
    strips = [rect(5 * left, 5 * row, 5 * (right - left), 5) for left, row, right, *_ in runs]
    for left, top, right, bottom in map(sides, strips):
        is_over_a_wall = any(left < r and l < right and top < b and t < bottom for l, t, r, b in map(sides, walls))
        assert not is_over_a_wall, "a wall glows"
    for opening in scene["openings"]:
        left, top, right, bottom = sides(opening)
        is_lit = any(is_in(strip, (left + right) / 2, (top + bottom) / 2, 0.2) for strip in strips)
        assert is_lit or opening.get("brightness", 100) < 100, "an opening has no glow"


def check_walls(picture):
    # A gliding segment stays in the box around its two poses, so this covers every moment.
    scene = picture.scene
    for stem in picture.stems:
        assert max(width for [width] in stem.width.values) <= 100
        frames = [stem.points(tick) for tick in stem.outline.ticks]
        for before, after in zip(frames, frames[1:]):
            for i in range(stem.size):
                xs, ys = zip(*before[i : i + 2], *after[i : i + 2])
                left, right, top, bottom = min(xs), max(xs), min(ys), max(ys)
                assert 5 <= left and right <= scene["width"] - 5, "a stem leaves the room"
                assert 5 <= top and bottom <= scene["height"] - 5, "a stem leaves the room"
                for wall in scene["walls"]:
                    assert (
                        right <= wall["x"] - 5
                        or left >= wall["x"] + wall["width"] + 5
                        or bottom <= wall["y"] - 5
                        or top >= wall["y"] + wall["height"] + 5
                    ), f"a stem is in {wall}"


def check_lengths(picture):
    """Segments are 5 pixels long, and follow each other at least a tick apart, so six in a day."""
    for stem in picture.stems:
        assert stem.births[0] == stem.born and stem.births == sorted(set(stem.births))
        for tick in stem.outline.ticks:
            points = stem.points(tick)
            for start, end, born in zip(points, points[1:], stem.births):
                length = math.dist(start, end)
                assert 4.85 <= length <= 5.15 or tick < born, f"a segment is {length} pixels long"


def holds(parent, index, stem):
    """Whether `stem` starts at that point of `parent`, and never outlasts it."""
    # Everything moves in straight lines between keys, so what holds at the keys always does.
    ticks = {stem.born - 1, *stem.outline.ticks, *parent.outline.ticks}
    return (
        parent.births[index - 1] < stem.born
        and all(
            math.dist(parent.points(tick)[index], stem.points(tick)[0]) < 1e-6
            for tick in ticks
            if tick >= stem.born - 1
        )
        and all(
            stem.opacity.at(tick) <= parent.opacity.at(tick)
            for tick in stem.opacity.ticks + parent.opacity.ticks
        )
        and all(width > 0 for [width] in parent.width.values[parent.width.ticks.index(parent.born) :])
    )


def check_one_piece(picture):
    """Each stem starts at the root, or on an older stem, for as long as it can be seen.

    Returns the stems that hold each one. There's more than one only where two lie on the same spot.
    """
    root = picture.stems[0].points(0)[0]
    assert all(abs(found - asked) <= 5 for found, asked in zip(root, picture.scene["root"]))

    stems_at, parents = collections.defaultdict(list), {}
    for stem in picture.stems:
        start, *ends = stem.points(picture.end)
        is_rooted = all(stem.points(tick)[0] == root for tick in stem.outline.ticks)
        parents[stem] = [parent for parent, index in stems_at[start] if holds(parent, index, stem)]
        assert is_rooted or parents[stem], f"the stem at {start} comes loose"
        for index, end in enumerate(ends, 1):
            stems_at[end].append((stem, index))
    return parents


def check_widths(picture, parents):
    """A stem only ever thickens, and ends up no thicker than the one that it grows from."""
    for stem in picture.stems:
        assert stem.width.values == sorted(stem.width.values), "a stem gets thinner"
        widths = [parent.width.values[-1] for parent in parents[stem]]
        assert not widths or stem.width.values[-1] <= max(widths)
    if len(picture.stems) > 100:
        assert max(stem.width.values[-1] for stem in picture.stems) > [40], "no stem thickens"


def check_cuts(picture, parents):
    """A cut takes the stem that starts at its mark, and no stem goes unless it's cut or withered.

    That all beyond it goes too follows from check_one_piece.
    """
    marks = collections.Counter(cut.tick for cut in picture.cuts)
    asked = collections.Counter(each["day"] * TICKS_PER_DAY for each in picture.scene.get("prunings", []))
    assert not marks - asked, "a cut that nobody asked for"
    for tick in asked - marks:
        is_alive = [stem.born <= tick < min(stem.withered, stem.gone - CUT_FADE) for stem in picture.stems]
        assert not any(is_alive), "a pruning is skipped"

    taken = set()
    for cut in picture.cuts:
        # A mark is partway along a path if another cut, lower down, follows on the same day.
        at_mark = [stem for stem in picture.stems if cut.place in stem.points(cut.tick)[:-1]]
        gone = [stem for stem in at_mark if stem.is_visible(cut.tick) and stem.gone == cut.tick + CUT_FADE]
        assert gone, f"the cut at {cut.place} takes nothing"
        taken.update(stem for stem in gone if stem.points(cut.tick)[0] == cut.place)

    for stem in picture.stems:
        if stem in taken or any(parent in taken and parent.gone == stem.gone for parent in parents[stem]):
            taken.add(stem)
            assert stem.opacity.at(min(stem.gone - CUT_FADE, stem.withered)) == [1], "a stem fades early"
        elif stem.withered + CRUMBLING < picture.scene["days"] * TICKS_PER_DAY:
            assert stem.opacity.at(stem.withered + CRUMBLING) == [1] and stem.gone < picture.end
        else:
            assert stem.gone == math.inf, "a stem goes, though it wasn't cut"


def stem_under(picture, ornament, born, tick):
    """The stem whose last segment grew at `born`, and whose end carries `ornament` at `tick`."""
    stems = [stem for stem in picture.stems if stem.births[-1] == born]
    [stem] = [stem for stem in stems if stem.points(tick)[-1] == ornament.place(tick)]
    return stem


def check_leaves(picture):
    """A leaf rides on its stem, and never shrinks, until that's cut or withers. Then it falls."""
    for leaf in picture.leaves:
        if not any(length for length, _ in leaf.scale.values):
            continue  # It never had time to unfold.

        born = leaf.scale.ticks[1]
        stem = stem_under(picture, leaf, born, born)
        falls = min(stem.gone - CUT_FADE, stem.withered + LEAF_FALL, picture.end)
        keys = {born, falls, *stem.outline.ticks, *leaf.translation.ticks, *leaf.scale.ticks}
        ticks = sorted(tick for tick in keys if born <= tick <= falls)
        assert all(math.dist(leaf.place(tick), stem.points(tick)[-1]) < 1e-6 for tick in ticks), "a leaf drifts"
        sizes = [leaf.size(tick) for tick in ticks]
        assert sizes == sorted(sizes), "a leaf shrinks while it's on the vine"
        if born + UNFOLDING < min(stem.gone - CUT_FADE, stem.withered, picture.scene["days"] * TICKS_PER_DAY):
            length, width = leaf.scale.at(born + UNFOLDING)
            assert 0 == sizes[0] and 0.6 < length == abs(width) == sizes[-1], "a leaf never opens"
        check_fall(picture, leaf, falls)


def check_fall(picture, leaf, tick):
    scene = picture.scene
    x, y = leaf.place(tick)
    below = [wall for wall in scene["walls"] if wall["x"] <= x <= wall["x"] + wall["width"] and wall["y"] > y]
    ground = min([wall["y"] for wall in below] + [scene["height"]])
    while tick < picture.end and leaf.place(tick)[1] != ground:
        assert leaf.place(tick)[1] + 4 < leaf.place(tick + 1)[1] <= ground, "a leaf hangs in the air"
        tick += 1
    if tick < picture.end:
        assert leaf.size(min(tick + 2 * TICKS_PER_DAY, picture.end)) == 0, "a fallen leaf stays"


def check_color(picture, color, stem, hangs_on):
    """It's green until `stem` withers. If that isn't cut in the next `hangs_on` ticks, it's brown
    from then on. Returns whether it's brown.
    """
    last_alive = min(stem.withered, picture.end)
    for tick in [tick for tick in color.ticks if tick < last_alive] + [last_alive]:
        red, green, blue = color.at(tick)
        assert green > max(red, blue), "something alive isn't green"

    if stem.withered == math.inf or stem.gone - CUT_FADE < stem.withered + hangs_on:
        return False
    goes = min(stem.withered + hangs_on, picture.end)
    for tick in [goes] + [tick for tick in color.ticks if tick > goes]:
        red, green, blue = color.at(tick)
        assert red > green > blue, "something withered isn't brown"
    return True


def check_colors(picture):
    """Returns how many stems turn brown, and how many leaves."""
    stems = sum(check_color(picture, stem.color, stem, CRUMBLING) for stem in picture.stems)
    leaves = 0
    for leaf in picture.leaves:
        if any(length for length, _ in leaf.scale.values):
            born = leaf.scale.ticks[1]
            leaves += check_color(picture, leaf.color, stem_under(picture, leaf, born, born), LEAF_FALL)
    return stems, leaves


def check_flowers(picture):
    """A flower is on a stem, and closes within a day of that stem's death."""
    for flower in picture.flowers:
        opens = flower.scale.ticks[1]
        stem = stem_under(picture, flower, opens - FLOWERING, opens)
        died = min(stem.gone - CUT_FADE, stem.withered)
        assert opens < died, "a flower opens on a dead stem"
        size = flower.size(min(died + TICKS_PER_DAY, picture.end))
        assert size == (1 if died == math.inf else 0), "a flower outlasts its stem"


def check_regrowth_from_the_seed(scene):
    # Aim at the first segment itself, since a runner along the floor may pass nearer to the root.
    x, y = scene["root"]
    stems = Picture({**scene, "days": 40, "prunings": [{"day": 30, "at": [x, y - 7]}]}).stems
    before, after = 30 * TICKS_PER_DAY - 0.5, 31 * TICKS_PER_DAY
    assert sum(stem.is_visible(before) for stem in stems) > 20
    assert not any(stem.is_visible(before) and stem.is_visible(after) for stem in stems)
    assert any(stem.is_visible(after) for stem in stems), "the seed's bud grows"


def check(scene):
    try:
        picture = Picture(scene)
        assert not any(stem.is_visible(0) for stem in picture.stems)
        check_animations(picture)
        check_room(picture)
        check_light(picture)
        check_walls(picture)
        check_lengths(picture)
        parents = check_one_piece(picture)
        check_widths(picture, parents)
        check_cuts(picture, parents)
        check_leaves(picture)
        check_colors(picture)
        check_flowers(picture)
    except Exception:
        print("In this scene:", json.dumps(scene))
        raise
    return picture


for scene in SAMPLES:
    for seed in (1, 2, 3):
        assert len(check({**scene, "seed": seed}).stems) > 100
    check_regrowth_from_the_seed(scene)

assert min(check_colors(Picture(DUNGEON))) > 0, "the dungeon has withered stems and leaves"

# A cut at a brown twig shows its ring there, and takes only withered stems.
tidied = check({**DUNGEON, "seed": 1, "prunings": [{"day": 65, "at": [477, 340]}]})
[ring] = tidied.cuts
taken = [stem for stem in tidied.stems if stem.gone == ring.tick + CUT_FADE]
assert math.dist(ring.place, (477, 340)) < 6 and all(stem.withered < ring.tick for stem in taken)

assert check(TOWER).cuts[0].place[1] < 350

pictures = [check(generated_room(seed)) for seed in range(60)]
assert sum(len(picture.stems) for picture in pictures) > 3000, "the rooms have real vines in them"
assert sum(len(picture.cuts) for picture in pictures) > 80
assert sum(len(picture.leaves) for picture in pictures) > 2000
assert sum(len(picture.flowers) for picture in pictures) > 200
assert sum(stem.withered < math.inf for picture in pictures for stem in picture.stems) > 100
