#!/usr/bin/env python3
"""Sends the report and the pictures to each mix of files, pipes and terminals, by each name.

If they all have places of their own, each has to arrive whole. Otherwise the run has to be refused,
and to leave every place as it was. The simulated machine has no such names for its output, so
they're tried here. For the shape's file, see overwriting.py.
"""
import errno
import fcntl
import itertools
import os
import selectors
import socket
import subprocess
import tempfile
import termios
import tty
from pathlib import Path
from string import Template

Path("shape").write_text("0 0\n0 1\n1 1\n1 0\n2 0\n")
COMMAND = 'exec "$PROGRAM" --rope 2.5 --friction 0.05 --width 8 --height 4'
FILES = {"out": b"", "log": b"an earlier report\n"}

# The place that each name leads to. Standard error is on the program's own terminal.
NAMES = {
    "out": "out",
    "./out": "out",
    "link_to_out": "out",
    "log": "log",
    "/dev/tty": "terminal",
    "/dev/stderr": "terminal",
    "$TERMINAL": "terminal",
    "$OTHER_TERMINAL": "other terminal",
    "/dev/null": "nowhere",
}
NAMES_OF_REPORT = ["/dev/stdout", "/dev/fd/1", "/proc/self/fd/1", "link_to_stdout"]
REDIRECTIONS = {
    "> out": "out",
    "> link_to_out": "out",
    "1<> out": "out",
    ">> log": "log",
    ">&$PIPE": "pipe",
    ">&$SOCKET": "socket",
    "> $TERMINAL": "terminal",
    "> /dev/tty": "terminal",
    "> $OTHER_TERMINAL": "other terminal",
    "> /dev/null": "nowhere",
}


def drain(streams):
    """Reads each stream until it has no writer left."""
    received = dict.fromkeys(streams, b"")
    with selectors.DefaultSelector() as waiting:
        for place, (reader, _) in streams.items():
            waiting.register(reader, selectors.EVENT_READ, place)
        while waiting.get_map():
            for key, _ in waiting.select():
                try:
                    chunk = os.read(key.fd, 65536)
                except OSError as error:
                    assert error.errno == errno.EIO  # This is how a terminal ends.
                    chunk = b""
                received[key.data] += chunk
                if not chunk:
                    waiting.unregister(key.fd)
                    os.close(key.fd)
    return received


def run(arguments, setup=":", shape="../shape"):
    """Returns the exit code, what's in each place afterward, and the shell's variables."""
    streams = {
        "pipe": os.pipe(),
        "socket": [end.detach() for end in socket.socketpair()],
        "terminal": os.openpty(),
        "other terminal": os.openpty(),
    }
    pipe, sock, terminal, other = writers = [writer for _, writer in streams.values()]
    tty.setraw(terminal)
    tty.setraw(other)
    with tempfile.TemporaryDirectory(dir=".") as name:
        folder = Path(name)
        for file, contents in FILES.items():
            (folder / file).write_bytes(contents)
        (folder / "link_to_out").symlink_to("out")
        (folder / "link_to_stdout").symlink_to("/dev/stdout")
        variables = {
            "PIPE": str(pipe),
            "SOCKET": str(sock),
            "TERMINAL": os.ttyname(terminal),
            "OTHER_TERMINAL": os.ttyname(other),
        }
        program = subprocess.Popen(
            ["bash", "-c", f"{setup}; {COMMAND} {shape} {arguments}"],
            cwd=folder,
            env={**os.environ, **variables},
            stdin=subprocess.DEVNULL,
            stderr=terminal,
            pass_fds=writers,
            start_new_session=True,
            preexec_fn=lambda: fcntl.ioctl(2, termios.TIOCSCTTY, 0),
        )
        for writer in writers:
            os.close(writer)
        received = drain(streams)
        code = program.wait()
        return code, received | {file: (folder / file).read_bytes() for file in FILES}, variables


_, whole, _ = run("--svg out --ppm log >&$PIPE")
REPORT, PICTURES = whole["pipe"], {"--svg": whole["out"], "--ppm": whole["log"]}
assert REPORT.startswith(b"Rope") and PICTURES["--svg"].endswith(b"</svg>\n")
BEFORE = dict.fromkeys(whole, b"") | FILES


def check_refused(arguments, reason, **how):
    """The reason may have the shell's variables in it, as the arguments may."""
    code, after, variables = run(arguments, **how)
    message = f"pumping: {Template(reason).substitute(variables)}\n".encode()
    assert (code, after) == (2, BEFORE | {"terminal": message}), (arguments, how, after["terminal"])


def report_goes_to(name):
    return f"can't save {name}, since the report goes there"


def check(redirection, names):
    arguments = " ".join([*(f"{option} {name}" for option, name in names.items()), redirection])
    report_place = REDIRECTIONS[redirection]
    places = {option: NAMES.get(name, report_place) for option, name in names.items()}

    # What's thrown away can't be spoiled.
    clashes = [name for option, name in names.items() if places[option] == report_place != "nowhere"]
    if clashes:
        check_refused(arguments, report_goes_to(clashes[0]))
    elif len(set(places.values())) < len(places):
        check_refused(arguments, f"saving {names['--ppm']} would overwrite {names['--svg']}")
    else:
        expected = BEFORE | {place: PICTURES[option] for option, place in places.items()}
        expected[report_place] = BEFORE.get(report_place, b"") + REPORT
        expected.pop("nowhere", None)
        assert run(arguments)[:2] == (0, expected), arguments


for redirection, place in REDIRECTIONS.items():
    for option, name in itertools.product(PICTURES, NAMES):
        check(redirection, {option: name})
    for option, name in itertools.product(PICTURES, NAMES_OF_REPORT):
        if place != "nowhere":
            check(redirection, {option: name})
    for svg, ppm in itertools.product(NAMES, NAMES):
        check(redirection, {"--svg": svg, "--ppm": ppm})

# These names are only tried as the report's, since a pipe of its own can't take a picture, and a
# save parts a hard link from its file.
for option in PICTURES:
    for name, redirection, setup in [
        ("/dev/fd/$PIPE", ">&$PIPE", ":"),
        ("second_name", ">> log", "ln log second_name"),
        ("named_pipe", "1<> named_pipe", "mkfifo named_pipe"),
    ]:
        check_refused(f"{option} {name} {redirection}", report_goes_to(name), setup=setup)

# The report is kept just the same when the shape comes from standard input.
for option in PICTURES:
    for name, redirection in [("out", "> out"), ("log", ">> log"), ("/dev/stdout", ">&$PIPE")]:
        check_refused(f"{option} {name} {redirection}", report_goes_to(name), shape="- < ../shape")
