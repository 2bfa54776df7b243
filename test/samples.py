#!/usr/bin/env python3
# The sample scenes keep their pictures, byte for byte. Only change a sum if the owner asks for
# something that changes that picture.
import hashlib
import os
import subprocess

SCENES = os.path.join(os.path.dirname(os.path.abspath(__file__)), "..", "scenes")
SUMS = {
    "dungeon.json": "f49c15f5bc56a743b1103a9d9553db1106d349fcab9adbadff7480bfeb6096a4",
    "well.json": "22fddaebf91984e0b08ffcc26c640b473111a70acca75009edffac764e057fc4",
}

for name, expected in SUMS.items():
    for options in ([], ["--thickness", "100"]):
        svg = subprocess.check_output([os.environ["PROGRAM"], os.path.join(SCENES, name), *options])
        assert hashlib.sha256(svg).hexdigest() == expected, f"the picture of {name} has changed"
