#!/usr/bin/env python3
"""Changes real files while the built program, $PROGRAM, is counting them, and names them twice."""
import os
import pathlib
import shutil
import subprocess
import time

import program

BALLOTS = {"north": "Ann\nAnn\nBob\n", "south": "Bob\nBob\nBob\n"}


def write_files():
    for name, text in BALLOTS.items():
        pathlib.Path(name).write_text(text)
        os.utime(name, (0, 0))  # So a change shows, however soon it comes.


def each_opening(name):
    """Opens a fresh file in each mode that can be read, at its start and after its first line."""
    for mode in ["rb", "r+b", "a+b"]:
        for offset in [0, 4]:
            write_files()
            with open(name, mode, buffering=0) as file:
                file.seek(offset)
                yield file


def run(arguments, meanwhile=None, stdin=subprocess.DEVNULL):
    """Calls `meanwhile` when the count has come to the named pipe "pause", which has no ballots."""
    count = program.start(*arguments.split(), stdin=stdin)
    if meanwhile:
        with open("pause", "w"):
            meanwhile()
    return program.finish(count)


def changed(name):
    return 2, "", f'pilecount: "{name}": it has changed since it was read\n'


def same_file(later, earlier):
    return 2, "", (f"pilecount: {later}: it's the same file as {earlier}, "
                   "so its ballots would be counted twice\n")


def replace(*names):
    """Only each file's identity changes. The second often takes over the one that the first had."""
    for name in names:
        os.replace(shutil.copy2(name, "copy"), name)


def check_replaced_files():
    write_files()
    assert run("north south pause north", lambda: replace("north")) == changed("north")
    assert run("north pause south", lambda: replace("north", "south")) == changed("north")
    assert run("north pause south", lambda: os.replace("north", "south")) == changed("north")


def check_replaced_mistake():
    """A file that's replaced while it's read is still read whole, so its mistake is reported."""
    for name in ["typo", "other"]:
        pathlib.Path(name).write_text("Ann\n" * 10_000_000 + "Sy\n")
    count = program.start("typo")
    while count.poll() is None:
        os.link("typo", "kept")
        os.replace("other", "typo")
        os.replace("kept", "other")
    assert program.finish(count) == (1, "", "pilecount: typo:10000001: \"Sy\" isn't a candidate\n")


def check_every_change():
    """Each kind of change is made to a file that's given in each way."""
    north = pathlib.Path("north")
    for change in [lambda: north.write_text(BALLOTS["south"]), lambda: os.truncate(north, 8),
                   lambda: replace(north), north.unlink]:
        for name, shown in [("north", "north"), ("link", "link"), ("-", "standard input")]:
            for stdin in each_opening(north):
                result = run(f"{name} pause south --cast 1", change, stdin)
                assert result == changed(shown), (name, stdin.mode, result)

        # Standard input is open from the start, and not just from its turn.
        for stdin in each_opening(north):
            assert run("pause - north", change, stdin) == changed("standard input"), stdin.mode


def check_every_opening():
    """However it's open, a file is counted from where it stands, as a pipe is."""
    for stdin in each_opening("north"):
        rest = BALLOTS["north"][stdin.tell():]
        piped = program.report("-", "south", piped=rest)
        assert run("- south", stdin=stdin) == (0, piped, ""), stdin.mode


def check_named_twice():
    """No link, and no way of opening it on standard input, gets a file counted twice."""
    write_files()
    os.link("north", "hard")
    for earlier, later in [("north", "hard"), ("north", "link"), ("north", "-"), ("-", "north"),
                           ("link", "-")]:
        for stdin in each_opening("north"):
            result = run(f"{earlier} south {later}", stdin=stdin)
            assert result == same_file(later, earlier), (stdin.mode, result)
    os.remove("hard")


def check_harmless_changes():
    """A file may gain a name or a new mode, and one on standard input needn't have a name."""
    write_files()
    with open("south") as stdin:
        os.remove("south")
        code, printed, _ = run("north - pause",
                               lambda: (os.link("north", "kept"), os.chmod("north", 0o600)), stdin)
    os.remove("kept")
    assert code == 0 and printed.endswith("Elected: Bob\n")


def check_writable_input():
    """Mode r+ is a shell's <>."""
    # It's cut once the count has begun to read it: after a ballot, or within a name.
    for size in [40_000_000, 40_000_002]:
        pathlib.Path("big").write_text("Ann\n" * 10_000_000 + "Bob\n" * 10_000_001)
        with open("big", "r+") as stdin:
            count = program.start("-", "pause", stdin=stdin)
            while os.lseek(stdin.fileno(), 0, os.SEEK_CUR) == 0 and count.poll() is None:
                time.sleep(0.001)
            stdin.truncate(size)

            # The pipe holds up a count that was too quick for the cut. Others never open it.
            with subprocess.Popen(["sh", "-c", ": > pause"]) as writer:
                result = program.finish(count)
                writer.kill()
            assert result == changed("standard input")


program.write_election(["Ann", "Bob"], ties="lot")
os.mkfifo("pause")
os.symlink("north", "link")
check_replaced_files()
check_replaced_mistake()
check_every_change()
check_every_opening()
check_named_twice()
check_harmless_changes()
check_writable_input()
