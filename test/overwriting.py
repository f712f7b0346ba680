#!/usr/bin/env python3
"""Tries each way to give the shape with each choice of names for the pictures.

A picture mustn't replace the shape's file or the other picture. The simulated machine can't do
`< file`, so it's tried here. For the report's place, see destinations.py.
"""
import itertools
import os
import subprocess
import tempfile
from pathlib import Path

COMMAND = '"$PROGRAM" --rope 2.5 --friction 0.05 --width 61 --height 21 $PICTURES'
# Each way to give the shape, and what a refusal calls its file.
WAYS = {
    "{} shape": "shape",
    "{} link_to_shape": "link_to_shape",
    "{} - < shape": "standard input",
    "{} - < link_to_shape": "standard input",
    "{} - <> shape": "standard input",
    "(read -r heading; {} -) < shape": "standard input",
    "{} /dev/stdin < shape": "/dev/stdin",
}
SQUARE = b"0 0\n0 1\n1 1\n1 0\n2 0\n"
# The file that each name leads to. There's no file called new yet.
FILES = {
    "shape": "shape",
    "./shape": "shape",
    "link_to_shape": "shape",
    "old": "old",
    "link_to_old": "old",
    "new": "new",
    "link_to_new": "new",
}


def files_before(way):
    # A spreadsheet's heading is no part of a shape, so it's only there if the shell will read it.
    heading = b"time,level\n" if "heading" in way else b""
    return {"shape": heading + SQUARE, "old": b"an earlier picture"}


def run(way, pictures):
    """Returns the finished process, and what's in each file afterward."""
    with tempfile.TemporaryDirectory(dir=".") as name:
        folder = Path(name)
        for file in ["shape", "old", "new"]:
            (folder / f"link_to_{file}").symlink_to(file)
        for file, contents in files_before(way).items():
            (folder / file).write_bytes(contents)
        options = " ".join(f"{option} {name}" for option, name in pictures.items())
        process = subprocess.run(
            way.format(COMMAND),
            shell=True,
            cwd=folder,
            env={**os.environ, "PICTURES": options},
            capture_output=True,
            text=True,
        )
        return process, {p.name: p.read_bytes() for p in folder.iterdir() if not p.is_symlink()}


# However the shape is given, a run that succeeds has to make what it does when the shape is named.
named, saved = run("{} shape", {"--svg": "old", "--ppm": "new"})
REPORT, PICTURES = named.stdout, {"--svg": saved["old"], "--ppm": saved["new"]}
assert REPORT.startswith("Rope")
assert PICTURES["--svg"].startswith(b"<svg ") and PICTURES["--ppm"].startswith(b"P6\n")


def refusal(way, pictures):
    """The message that the run has to be refused with, if there's one."""
    for name in pictures.values():
        if FILES[name] == "shape":
            return f"pumping: saving {name} would overwrite {WAYS[way]}\n"
    if len(pictures) == 2 and FILES[pictures["--svg"]] == FILES[pictures["--ppm"]]:
        return f"pumping: saving {pictures['--ppm']} would overwrite {pictures['--svg']}\n"
    return None


def check(way, pictures):
    before = files_before(way)
    process, after = run(way, pictures)
    outcome = (process.returncode, process.stdout, process.stderr)
    case = (way, pictures, outcome)
    if message := refusal(way, pictures):
        assert outcome == (2, "", message), case
        assert {file: after[file] for file in before} == before, case
    else:
        assert outcome == (0, REPORT, ""), case
        written = {FILES[name]: PICTURES[option] for option, name in pictures.items()}
        assert after == before | written, case


for way, option, name in itertools.product(WAYS, PICTURES, FILES):
    check(way, {option: name})
for way, svg, ppm in itertools.product(WAYS, FILES, FILES):
    check(way, {"--svg": svg, "--ppm": ppm})
