#!/usr/bin/env python3
# The sample scenes keep their pictures, byte for byte. Only change a sum if the owner asks for
# something that changes that picture.
import hashlib
import os
import subprocess

SCENES = os.path.join(os.path.dirname(os.path.abspath(__file__)), "..", "scenes")
SUMS = {
    "dungeon.json": "f0707d75d8ca3f59d932f13646a4ada3d5e379f77b59094ffa2671961300e47c",
    "well.json": "3770c05be3ff3e3e897c62e02c8015e84dcf17a8e5c67480449fdc91df7d9a98",
}

for name, expected in SUMS.items():
    for options in ([], ["--thickness", "100"]):
        svg = subprocess.check_output([os.environ["PROGRAM"], os.path.join(SCENES, name), *options])
        assert hashlib.sha256(svg).hexdigest() == expected, f"the picture of {name} has changed"
