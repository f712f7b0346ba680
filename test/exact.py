#!/usr/bin/env python3
"""Checks the built program's pictures and report against the exact solution for a square crouch."""
import math
import os
import subprocess
import xml.etree.ElementTree as ElementTree

ROPE, SLOWEST, FASTEST, DEEPEST, WIDTH, HEIGHT = 2.0, 6.0, 48.0, 1.0, 400, 101
NO_GROWTH, TOO_CLOSE = bytes([16, 23, 42]), bytes([255, 255, 255])


def gain(friction, tempo, depth, rope=ROPE):
    """The larger eigenvalue's size. Each half of the cycle is a damped pendulum of fixed length."""
    half = 30 / tempo

    def hold(length):
        rate = math.sqrt(9.80665 / length - friction**2 / 4)
        decay = math.exp(-friction * half / 2)
        sin, cos = decay * math.sin(rate * half) / rate, decay * math.cos(rate * half)
        lean = friction / 2 * sin
        return cos + lean, sin / length**2, -9.80665 * length * sin, cos - lean

    a, b = hold(rope), hold(rope + depth)
    trace = a[0] * b[0] + a[1] * b[2] + a[2] * b[1] + a[3] * b[3]
    determinant = math.exp(-2 * friction * half)
    if trace**2 < 4 * determinant:
        return math.sqrt(determinant)
    return (abs(trace) + math.sqrt(trace**2 - 4 * determinant)) / 2


def check(friction):
    arguments = (
        f"- --rope {ROPE} --friction {friction} --slowest {SLOWEST} --fastest {FASTEST} "
        f"--deepest {DEEPEST} --width {WIDTH} --height {HEIGHT} --svg map.svg --ppm map.ppm"
    )
    report = subprocess.check_output(
        [os.environ["PROGRAM"], *arguments.split()], input="0 0\n0 1\n1 1\n1 0\n2 0\n", text=True
    )
    assert ElementTree.parse("map.svg").getroot().tag == "{http://www.w3.org/2000/svg}svg"
    with open("map.ppm", "rb") as file:
        magic, size, scale, body = file.read().split(b"\n", 3)
    assert (magic, size, scale) == (b"P6", b"%d %d" % (WIDTH, HEIGHT), b"255")
    assert len(body) == 3 * WIDTH * HEIGHT

    tongues, uncalled = {}, 0
    for y in range(HEIGHT):
        depth = round(DEEPEST * (HEIGHT - 1 - y) / (HEIGHT - 1), 6)
        for x in range(WIDTH):
            tempo = round(SLOWEST * (FASTEST / SLOWEST) ** (x / (WIDTH - 1)), 3)
            at = 3 * (y * WIDTH + x)
            color, exact = body[at : at + 3], gain(friction, tempo, depth)
            if color == TOO_CLOSE:
                uncalled += 1
            elif color == NO_GROWTH:
                assert exact <= 1, (x, y)
            else:
                assert exact > 1 and depth > 0, (x, y)
                angle = sum(math.sqrt(9.80665 / L) for L in (ROPE, ROPE + depth)) * 30 / tempo
                pixels = tongues.setdefault(round(angle / math.pi), {})
                pixels[f"{x},{y}"] = (depth, tempo, exact)
    assert 0 < uncalled < WIDTH * HEIGHT / 20

    table = [line.split() for line in report.splitlines()[5:]]
    assert len(table) >= 5 and [int(cells[0]) for cells in table] == sorted(tongues)
    for number, tempo, depth, percent, place, *_ in table:
        pixels = tongues[int(number)]
        assert pixels[place][:2] == (float(depth), float(tempo))
        assert percent == f"{(pixels[place][2] - 1) * 100:.3f}%"
        assert float(depth) == min(pixels.values())[0]


def check_advice(friction, seconds, slip, riders):
    """An advised crouch doubles in its printed time, from its tempo less the slip to that plus it."""
    arguments = (
        f"- --rope {ROPE} --friction {friction} --slowest {SLOWEST} --fastest {FASTEST} "
        f"--deepest {DEEPEST} --width {WIDTH} --height {HEIGHT} "
        f"--double-in {seconds} --slip {slip} --riders {','.join(map(str, riders))}"
    )
    report = subprocess.check_output(
        [os.environ["PROGRAM"], *arguments.split()], input="0 0\n0 1\n1 1\n1 0\n2 0\n", text=True
    )
    lines = report.split("\n\n")[2].splitlines()[2:]
    advised = [line.split() for line in lines if "none" not in line]
    assert 2 <= len(advised) < len(lines)
    tempos = [round(SLOWEST * (FASTEST / SLOWEST) ** (x / (WIDTH - 1)), 3) for x in range(WIDTH)]
    for _, tempo, depth, time, *_ in advised:
        low = max(t for t in tempos if t <= float(tempo) * (1 - slip / 100))
        high = min(t for t in tempos if t >= float(tempo) * (1 + slip / 100))
        gains = [
            (t, gain(friction, t, float(depth), rope))
            for t in tempos
            if low <= t <= high
            for rope in [ROPE, *riders]
        ]
        assert float(time) <= seconds
        assert all(g ** (float(time) * t / 60) >= 2 for t, g in gains)
        assert any(g ** ((float(time) - 0.1) * t / 60) < 2 for t, g in gains)


check(friction=0.0)
check(friction=0.02)
check_advice(friction=0.02, seconds=40, slip=1.5, riders=[1.95, 2.05])
