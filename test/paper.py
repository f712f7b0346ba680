#!/usr/bin/env python3
"""Checks the built program's pictures with and without --paper, up to the largest size."""
import hashlib
import os
import re
import subprocess
import xml.etree.ElementTree as ElementTree
from pathlib import Path

DARK_BLUE, WHITE, GRAY = bytes([16, 23, 42]), bytes([255, 255, 255]), bytes([128, 128, 128])
ON_PAPER = {DARK_BLUE: WHITE, WHITE: GRAY}


def run(*options):
    """Returns the report, the poster and the PPM. The shape's name comes right after the options."""
    arguments = " ".join([*options, "square --rope 2.5 --friction 0.05 --svg map.svg --ppm map.ppm"])
    report = subprocess.check_output([os.environ["PROGRAM"], *arguments.split()])
    return report, Path("map.svg").read_bytes(), Path("map.ppm").read_bytes()


def patches(poster):
    paths = ElementTree.fromstring(poster).findall("{*}svg/{*}path")
    return [(path.get("d"), bytes.fromhex(path.get("fill")[1:])) for path in paths]


def without_caveat(poster):
    """Takes out any line on when the times hold, and the room that's made for it."""
    rest, count = re.subn(rb"<text [^>]*>The times hold [^<]*</text>\n", b"", poster)
    height = int(ElementTree.fromstring(poster).get("height"))
    return rest.replace(b'%d"' % height, b'%d"' % (height - 42 * count), 2)


def check(options):
    """Returns a hash of the screen's two pictures, apart from that line."""
    report, poster, ppm = run(options)
    paper_report, paper_poster, paper_ppm = run(options, "--paper")
    assert paper_report == report

    assert patches(poster)
    assert patches(paper_poster) == [(d, ON_PAPER.get(color, color)) for d, color in patches(poster)]

    start = len(ppm) - len(ppm.split(b"\n", 3)[3])
    assert len(paper_ppm) == len(ppm) and paper_ppm[:start] == ppm[:start]
    for at in range(start, len(ppm), 3):
        color = ppm[at : at + 3]
        assert paper_ppm[at : at + 3] == ON_PAPER.get(color, color), at
    return hashlib.sha256(without_caveat(poster) + ppm).hexdigest()[:16]


Path("square").write_text("0 0\n0 1\n1 1\n1 0\n2 0\n")

# These hashes were taken from the program as it was before it had --paper.
small = "--width 61 --height 21"
assert check(small) == "bb58837b2715249d"
assert check(f"{small} --slowest 5 --deepest 2 --double-in 20 --slip 2") == "5796b5db7a8cf0b7"
assert check(f"{small} --deepest 0.01") == "5c3b572b1c8c95ad"

check("--width 4000 --height 4000")
