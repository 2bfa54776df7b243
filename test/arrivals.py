# Counts the seeds with which the built program's vine gets to a place.
import concurrent.futures
import json
import re

from program import run
from replay import numbers
from rooms import is_in


def stem_ends(scene):
    """Where each segment ends on the last day. A full replay would be too slow for so many seeds."""
    svg = run(scene)[0].decode()
    for outline in re.findall(r"<path d='([^']*)' stroke='[^']*' stroke-width='\d+' stroke-opacity", svg):
        x, y, *steps = numbers(outline)
        for dx, dy in zip(steps[::2], steps[1::2]):
            x, y = x + dx, y + dy
            yield (x / 10, y / 10)


def expect_arrivals(scene, goal, least=30, seeds=range(1, 41)):
    def arrives(seed):
        # The margin is less than the picture's tenth of a pixel, so it just adds the goal's outline.
        return any(is_in(goal, *end, margin=0.01) for end in stem_ends({**scene, "seed": seed}))

    with concurrent.futures.ThreadPoolExecutor(4) as pool:
        count = sum(pool.map(arrives, seeds))
    assert count >= least, f"only {count} of {len(seeds)} seeds reach {goal} in {json.dumps(scene)}"
