#!/usr/bin/env python3
"""Checks the built program's pictures with and without --paper, up to the largest size."""
import hashlib
import os
import subprocess
import xml.etree.ElementTree as ElementTree
from pathlib import Path

DARK_BLUE, WHITE, GRAY = bytes([16, 23, 42]), bytes([255, 255, 255]), bytes([128, 128, 128])
ON_PAPER = {DARK_BLUE: WHITE, WHITE: GRAY}

# For each set of options, a hash of the screen's two pictures, and one of those for paper. When a
# picture is meant to change, look at the new one, and then copy its hash from the failure.
SWING = "--rope 2.5 --friction 0.05"
SMALL = f"{SWING} --width 61 --height 21"
PINNED = {
    SMALL: ("bb58837b2715249d", "c8faa99f1e4b6a00"),
    f"{SMALL} --slowest 5 --deepest 2 --double-in 20 --slip 2":
        ("04215ec7fc4c40c5", "9616fa25c774b244"),
    f"{SMALL} --deepest 0.01": ("5c3b572b1c8c95ad", "b986974ff0966b6c"),
    "--rope 3 --friction 0.01 --slowest 6 --fastest 40 --deepest 1.5 --width 181 --height 16 "
    "--double-in 45 --slip 0.50 --riders 2.98,3.02,2.990,3.01":
        ("f50d4378554b89b3", "3338fdd9e57a4dfa"),
}


def run(*options):
    """Returns the report, the poster and the PPM. The shape's name comes right after the options."""
    arguments = " ".join([*options, "square --svg map.svg --ppm map.ppm"])
    report = subprocess.check_output([os.environ["PROGRAM"], *arguments.split()])
    return report, Path("map.svg").read_bytes(), Path("map.ppm").read_bytes()


def patches(poster):
    paths = ElementTree.fromstring(poster).findall("{*}svg/{*}path")
    return [(path.get("d"), bytes.fromhex(path.get("fill")[1:])) for path in paths]


def short_hash(pictures):
    return hashlib.sha256(pictures).hexdigest()[:16]


def check(options):
    """Checks that --paper only swaps two of the map's colors, and returns the two hashes."""
    report, poster, ppm = run(options)
    paper_report, paper_poster, paper_ppm = run(options, "--paper")
    assert paper_report == report

    assert patches(poster)
    assert patches(paper_poster) == [(d, ON_PAPER.get(color, color)) for d, color in patches(poster)]

    start = len(ppm) - len(ppm.split(b"\n", 3)[3])
    assert len(paper_ppm) == len(ppm) and paper_ppm[:start] == ppm[:start]
    for at in range(start, len(ppm), 3):
        color = ppm[at : at + 3]
        assert paper_ppm[at : at + 3] == ON_PAPER.get(color, color), at
    return short_hash(poster + ppm), short_hash(paper_poster + paper_ppm)


Path("square").write_text("0 0\n0 1\n1 1\n1 0\n2 0\n")

for options, pinned in PINNED.items():
    hashes = check(options)
    assert hashes == pinned, (options, hashes)

check(f"{SWING} --width 4000 --height 4000")
