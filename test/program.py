# Starts the built program, for all the scripts in Python.
import json
import os
import subprocess


def run(scene, *options):
    """Returns the bytes of the picture, and the warnings. The run has to succeed."""
    command = [os.environ["PROGRAM"], "-", *map(str, options)]
    result = subprocess.run(command, input=json.dumps(scene).encode(), capture_output=True)
    assert result.returncode == 0, result.stderr
    return result.stdout, result.stderr.decode()
