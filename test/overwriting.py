#!/usr/bin/env python3
"""Tries each way to give the shape with each choice of names for the pictures."""
import itertools
import os
import subprocess
import tempfile
from pathlib import Path

COMMAND = '"$PROGRAM" --rope 2.5 --friction 0.05 --width 8 --height 4 $PICTURES'
WAYS = [
    "{} shape",
    "{} link_to_shape",
    "{} - < shape",
    "{} - < link_to_shape",
    "{} - <> shape",
    "(read -r heading; {} -) < shape",
    "{} /dev/stdin < shape",
]
BEFORE = {"shape": b"# time level\n0 0\n0 1\n1 1\n1 0\n2 0\n", "old": b"an earlier picture"}
# The file that each name leads to. There's no file called new yet.
FILES = {
    "shape": "shape",
    "./shape": "shape",
    "link_to_shape": "shape",
    "old": "old",
    "link_to_old": "old",
    "new": "new",
    "link_to_new": "new",
}
STARTS = {"--svg": b"<svg ", "--ppm": b"P6\n"}


def run(way, pictures):
    """Returns the exit code, and what's in each file afterward."""
    with tempfile.TemporaryDirectory(dir=".") as name:
        folder = Path(name)
        for file in ["shape", "old", "new"]:
            (folder / f"link_to_{file}").symlink_to(file)
        for file, contents in BEFORE.items():
            (folder / file).write_bytes(contents)
        options = " ".join(f"{option} {name}" for option, name in pictures.items())
        code = subprocess.run(
            way.format(COMMAND),
            shell=True,
            cwd=folder,
            env={**os.environ, "PICTURES": options},
            capture_output=True,
        ).returncode
        return code, {p.name: p.read_bytes() for p in folder.iterdir() if not p.is_symlink()}


def check(way, pictures):
    code, after = run(way, pictures)
    targets = [FILES[name] for name in pictures.values()]
    case = (way, pictures)
    if "shape" in targets or len(set(targets)) < len(targets):
        assert code == 2, case
        assert {file: after[file] for file in BEFORE} == BEFORE, case
    else:
        assert code == 0, case
        for option, name in pictures.items():
            assert after.pop(FILES[name]).startswith(STARTS[option]), case
        assert after == {file: BEFORE[file] for file in BEFORE if file not in targets}, case


for way, option, name in itertools.product(WAYS, STARTS, FILES):
    check(way, {option: name})
for way, svg, ppm in itertools.product(WAYS, FILES, FILES):
    check(way, {"--svg": svg, "--ppm": ppm})
