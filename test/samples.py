#!/usr/bin/env python3
# The sample scenes find the light. They and a few others keep their pictures, byte for byte. Only
# change a sum if the owner asks for something that changes that picture.
import hashlib

from arrivals import expect_arrivals
from program import run
from rooms import DUNGEON, SAMPLES, WELL, pole, rect


def expect_picture(name, scene, options, start_of_sum):
    svg, _ = run(scene, *options)
    assert hashlib.sha256(svg).hexdigest().startswith(start_of_sum), f"the picture of {name} has changed"


for scene in SAMPLES:
    [opening] = scene["openings"]
    expect_arrivals(scene, opening, least=1, seeds=[scene["seed"]])
    expect_arrivals(scene, opening, least=14, seeds=range(20))

for options in ([], ["--thickness", 100]):
    expect_picture("the dungeon", DUNGEON, options, "f0707d75d8ca3f59d932f13646a4ada3d5e379f77b59094ffa2671961300e47c")
    expect_picture("the well", WELL, options, "3770c05be3ff3e3e897c62e02c8015e84dcf17a8e5c67480449fdc91df7d9a98")

expect_picture("the well in a loop of 15 seconds", WELL, ["--speed", 6], "ff08d160e818")

tidied = {**DUNGEON, "seed": 1, "prunings": [{"day": 65, "at": [444, 482]}]}
expect_picture("a cut at the end of a brown twig", tidied, ["--day", 66], "b7247db6a73b")

# Two long poles meet at a corner. A dim beam gives way to a brighter one, and a third crosses both.
crossed = {"width": 600, "height": 400, "root": [100, 400], "days": 40, "walls": [rect(200, 300, 120, 20)]}
crossed["poles"] = [pole([100, 400], [100, 200]), pole([100, 200], [330, 80])]
crossed["openings"] = [
    rect(300, 0, 80, 10) | {"slant": 20, "brightness": 30},
    rect(320, 50, 60, 60) | {"slant": 20},
    rect(520, 0, 60, 10) | {"slant": -40, "brightness": 50},
]
expect_picture("a corner under three beams", crossed, ["--day", 40], "75ef9ff4f67b")

felled = {"width": 200, "height": 150, "root": [40, 150], "days": 6, "walls": [rect(90, 60, 20, 90)]}
felled["openings"] = [rect(120, 0, 40, 10)]
felled["prunings"] = [{"day": 1, "at": [40, 150]}, {"day": 2, "at": [40, 150]}, {"day": 3}]
expect_picture("a room that ends bare", felled, [], "65ff2327ea75")
