#!/usr/bin/env python3
"""Changes real files while the built program, $PROGRAM, is counting them."""
import os
import pathlib
import shutil
import subprocess

BALLOTS = {"north": "Ann\nAnn\nBob\n", "south": "Bob\nBob\nBob\n"}


def write_files():
    for name, text in BALLOTS.items():
        pathlib.Path(name).write_text(text)
        os.utime(name, (0, 0))  # So a change shows, however soon it comes.


def run(arguments, meanwhile=None, stdin=subprocess.DEVNULL):
    """Calls `meanwhile` when the count has come to the named pipe "pause", which has no ballots."""
    count = subprocess.Popen([os.environ["PROGRAM"], "e", *arguments.split()], stdin=stdin,
                             stdout=subprocess.PIPE, stderr=subprocess.PIPE, encoding="utf-8")
    if meanwhile:
        with open("pause", "w"):
            meanwhile()
    printed, message = count.communicate()
    return count.returncode, printed, message


def changed(name):
    return 2, "", f'pilecount: "{name}": it has changed since it was read\n'


def replace(*names):
    """Only each file's identity changes. The second often takes over the one that the first had."""
    for name in names:
        os.replace(shutil.copy2(name, "copy"), name)


def check_replaced_files():
    write_files()
    assert run("north south pause north", lambda: replace("north")) == changed("north")
    assert run("north pause south", lambda: replace("north", "south")) == changed("north")
    assert run("north pause south", lambda: os.replace("north", "south")) == changed("north")


def check_every_change():
    """Each kind of change is made to a file that's given in each way."""
    north = pathlib.Path("north")
    for change in [lambda: north.write_text(BALLOTS["south"]), lambda: os.truncate(north, 8),
                   lambda: replace(north), north.unlink]:
        for name, shown in [("north", "north"), ("link", "link"), ("-", "standard input")]:
            write_files()
            with open(north) as stdin:
                assert run(f"{name} pause south --cast 1", change, stdin) == changed(shown)


def check_harmless_changes():
    """A file may gain a name or a new mode, and one on standard input needn't have a name."""
    write_files()
    with open("south") as stdin:
        os.remove("south")
        code, printed, _ = run("north - pause",
                               lambda: (os.link("north", "kept"), os.chmod("north", 0o600)), stdin)
    os.remove("kept")
    assert code == 0 and printed.endswith("Elected: Bob\n")


pathlib.Path("e").write_text("candidate: Ann\ncandidate: Bob\nties: lot\nlot: Ann > Bob\n")
os.mkfifo("pause")
os.symlink("north", "link")
check_replaced_files()
check_every_change()
check_harmless_changes()
