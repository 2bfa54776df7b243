# The scenes that the scripts share, and the parts to make others from. Lengths are in pixels.
import json
import os
import random

SCENES = os.path.join(os.path.dirname(os.path.abspath(__file__)), "..", "scenes")


def rect(x, y, width, height):
    return {"x": x, "y": y, "width": width, "height": height}


def sides(area):
    """A rect's left, top, right and bottom."""
    return area["x"], area["y"], area["x"] + area["width"], area["y"] + area["height"]


def is_in(area, x, y, margin=0):
    """Whether a point is inside a rect that's grown by `margin`. One on its outline isn't."""
    left, top, right, bottom = sides(area)
    return left - margin < x < right + margin and top - margin < y < bottom + margin


def pole(start, end):
    return {"from": start, "to": end}


def sample(name):
    with open(os.path.join(SCENES, name)) as file:
        return json.load(file)


SAMPLES = [sample(name) for name in sorted(os.listdir(SCENES))]
DUNGEON, WELL = sample("dungeon.json"), sample("well.json")

# Leaves that are cut off this high on the last day are still falling when the loop ends.
TOWER = {"width": 200, "height": 900, "days": 40, "root": [100, 900], "walls": [], "prunings": [{"day": 40}]}
TOWER["poles"] = [pole([100, 900], [100, 0])]
TOWER["openings"] = [rect(80, 0, 40, 10)]


def generated_room(seed):
    """A room with thin walls and specks, poles that run through them, and prunings."""
    rng = random.Random(seed)
    width, height, days = rng.randint(120, 320), rng.randint(120, 320), rng.randint(20, 60)

    def place():
        return [rng.randint(0, width), rng.randint(0, height)]

    # Walls keep out of the strips at the top and the bottom, where the opening and the root are.
    def wall():
        thin, long = rng.choice([1, 1, 2, 12]), rng.randint(1, 80)
        across, down = rng.choice([(thin, long), (long, thin), (thin, thin)])
        x, y = rng.randint(0, width - across), rng.randint(10, height - 15 - down)
        return rect(x, y, across, down)

    opening = rect(rng.randint(0, width - 40), 0, 40, 10)
    poles = [pole(place(), place()) for _ in range(rng.randint(0, 5))]
    return {
        "width": width,
        "height": height,
        "days": days,
        "seed": seed,
        "root": [rng.randint(0, width), height],
        "walls": [wall() for _ in range(rng.randint(2, 12))],
        "poles": [each for each in poles if each["from"] != each["to"]],
        "openings": [{**opening, "slant": rng.randint(-60, 60), "brightness": rng.choice([20, 100, 300])}],
        "prunings": [
            {"day": rng.randint(1, days), "at": rng.choice([None, place()])} for _ in range(rng.randint(0, 4))
        ],
    }
