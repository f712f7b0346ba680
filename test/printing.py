#!/usr/bin/env python3
"""Prints posters for paper to PDF with Chromium's defaults, and reads what each sheet shows."""
import base64
import json
import os
import re
import shutil
import subprocess
import sys
import xml.etree.ElementTree as ElementTree
import zlib
from pathlib import Path

SHEETS = {"Letter": (8.5, 11), "A4": (8.27, 11.69)}  # inches

if not shutil.which("chromium"):
    Path(os.environ["SKIP_FILE"]).write_text("Chromium isn't installed")
    sys.exit()


class Browser:
    """Talks to Chromium by its DevTools protocol, over pipes."""

    def __init__(self):
        # Its sandbox won't start as root, and it's only given this program's posters.
        flags = "--headless --no-sandbox --remote-debugging-pipe --user-data-dir=profile"
        self.process = subprocess.Popen(
            f"exec timeout 300 chromium {flags} 3<&0 4>&1 < /dev/null > chromium.log 2>&1",
            shell=True,
            stdin=subprocess.PIPE,
            stdout=subprocess.PIPE,
        )

    def send(self, method, session=None, **params):
        message = {"id": 1, "method": method, "params": params}
        if session:
            message["sessionId"] = session
        self.process.stdin.write(json.dumps(message).encode() + b"\0")
        self.process.stdin.flush()

    def call(self, method, session=None, **params):
        self.send(method, session, **params)
        while True:
            message = json.loads(b"".join(iter(self.read_byte, b"\0")))
            if "id" in message:
                return message["result"]

    def read_byte(self):
        byte = self.process.stdout.read(1)
        assert byte, Path("chromium.log").read_text()
        return byte

    def print(self, file, sheet):
        url = Path(file).resolve().as_uri()
        tab = self.call("Target.createTarget", url="about:blank")["targetId"]
        session = self.call("Target.attachToTarget", targetId=tab, flatten=True)["sessionId"]
        self.call("Page.navigate", session, url=url)
        loaded = "new Promise(done => document.readyState == 'complete' ? done() : onload = done)"
        self.call("Runtime.evaluate", session, expression=loaded, awaitPromise=True)
        width, height = SHEETS[sheet]
        pdf = self.call("Page.printToPDF", session, paperWidth=width, paperHeight=height)
        return base64.b64decode(pdf["data"])

    def close(self):
        self.send("Browser.close")
        self.process.wait()


# Each sheet begins with the size of the window that it shows, and the poster's scale.
SHEET = re.compile(rb"(\S+) (\S+) re\nW\* n\nq\n(\S+) 0 0 (\S+) \S+ \S+ cm\n")


def windows(pdf):
    """How much of the poster each sheet shows, across and down, in the poster's own units."""
    shown = []
    for stream in re.findall(rb"/FlateDecode\s+/Length \d+>> stream\n(.*?)\nendstream", pdf, re.S):
        if found := SHEET.search(zlib.decompress(stream)[:400]):
            width, height, x_scale, y_scale = map(float, found.groups())
            assert abs(x_scale / y_scale - 1) < 0.002  # Chromium rounds the size to whole pixels.
            shown.append((width / x_scale, height / y_scale))
    assert len(shown) == pdf.count(b"/MediaBox") > 0
    return shown


def check(browser, shape, options, sheets):
    arguments = f"- --rope 2.5 {options} --paper --svg map.svg".split()
    subprocess.check_output([os.environ["PROGRAM"], *arguments], input=shape, text=True)
    _, _, width, height = map(float, ElementTree.parse("map.svg").getroot().get("viewBox").split())
    for sheet in SHEETS:
        shown = windows(browser.print("map.svg", sheet))
        case = (options, sheet, shown)
        assert all(across > width - 0.5 for across, _ in shown), case
        assert len(shown) == sheets, case

        # Chromium moves on by a whole number of pixels, so each break can skip up to one.
        pixel = width / (180 / 25.4 * 96)
        assert sum(down for _, down in shown) + (sheets - 1) * pixel > height - 0.5, case


EXAMPLE = "0 0\n0.7 1\n1 1\n1.25 0\n1.6 0\n"
SQUARE = "0 0\n0 1\n1 1\n1 0\n2 0\n"
ADVICE = "--double-in 20 --slip 2 --riders 2.4,2.6"
NARROW = "--slowest 34 --fastest 40 --deepest 0.5 --width 61 --height 26"

browser = Browser()
try:
    check(browser, EXAMPLE, "--friction 0.02", sheets=1)
    check(browser, EXAMPLE, f"--friction 0.02 {ADVICE}", sheets=1)
    check(browser, EXAMPLE, f"--friction 0.02 {NARROW} {ADVICE}", sheets=1)
    check(browser, "0 0\n1 0\n", "--friction 0 --width 2 --height 2", sheets=1)
    check(browser, SQUARE, "--friction 0 --slowest 0.7 --double-in 600", sheets=2)
finally:
    browser.close()
