#!/usr/bin/env python3
# Checks that what's exported for a game shows the very vine of the full time-lapse, whose own rules
# are checked by picture.py.
import json
import xml.etree.ElementTree as xml

from replay import SVG, Picture, draw, stem_paths
from rooms import TOWER, generated_room, sample

DUNGEON, WELL = sample("dungeon.json"), sample("well.json")


def export(scene, *options):
    """Runs the program, which has to warn just when it draws no stem."""
    svg, messages = draw(scene, *options)
    assert messages.count("no stem to show") == (0 if stem_paths(svg) else 1), (options, messages)
    return svg


def size(svg):
    return (int(svg.get("width")), int(svg.get("height")))


def drawn(svg):
    return [element for element in svg if element.tag not in (SVG + "title", SVG + "defs")]


def texts(elements):
    return [xml.tostring(element).strip() for element in elements]


def is_fading(element):
    return element.find(SVG + "animate[@attributeName='opacity']") is not None


def check_layers(picture):
    """The layers are the two groups that the whole picture has around its poles, and nothing else."""
    behind, front = filter(is_fading, picture.svg)
    assert not behind.findall(f".//{SVG}use"), "a leaf or a flower is behind"
    assert len(stem_paths(behind)) + len(stem_paths(front)) == len(picture.stems)
    for layer, groups in [("behind", [behind]), ("front", [front]), ("vine", [behind, front])]:
        svg = export(picture.scene, "--layer", layer)
        assert svg.attrib == picture.svg.attrib and texts(drawn(svg)) == texts(groups), layer


def check_once(scene, *options):
    """It's the loop without the groups that fade, and with each animation held at its end."""
    loop, once = export(scene, *options), export(scene, "--once", *options)
    for element in loop.iter():
        element.attrib = dict(("fill", "freeze") if pair[0] == "repeatCount" else pair for pair in element.items())
    unfaded = [part for element in drawn(loop) for part in (element[1:] if is_fading(element) else [element])]
    assert once.attrib == loop.attrib and texts(drawn(once)) == texts(unfaded)


def check(scene):
    try:
        picture = Picture(scene)
        check_layers(picture)
        check_once(scene)
        check_once(scene, "--layer", "vine")
    except Exception:
        print("In this scene:", json.dumps(scene))
        raise


for scene in [DUNGEON, WELL, TOWER, *map(generated_room, range(20))]:
    check(scene)
