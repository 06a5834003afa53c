"""Writes the files for the built program, $PROGRAM, and runs it."""
import os
import subprocess
import time


def write_election(names, seats=None, ties="backwards", lot=None):
    """By default it has no `seats:` line, and its lot is in declared order."""
    with open("election.txt", "w", encoding="utf-8") as file:
        file.writelines(f"candidate: {name}\n" for name in names)
        if seats is not None:
            file.write(f"seats: {seats}\n")
        file.write(f"ties: {ties}\nlot: {' > '.join(lot or names)}\n")


def write_ballots(lines, name="ballots.txt"):
    with open(name, "w", encoding="utf-8") as file:
        file.writelines(line + "\n" for line in lines)


def start(*arguments, stdin=subprocess.PIPE):
    """The arguments are those that follow the election file."""
    return subprocess.Popen([os.environ["PROGRAM"], "election.txt", *arguments], stdin=stdin,
                            stdout=subprocess.PIPE, stderr=subprocess.PIPE)


def finish(process, piped=""):
    """Returns the exit code, the report and the message."""
    printed, message = process.communicate(piped.encode())
    return process.returncode, printed.decode(), message.decode()


def report(*arguments, piped=""):
    """Returns the report of a count that has to succeed."""
    code, printed, message = finish(start(*arguments), piped)
    assert code == 0, (code, message)
    return printed


def timed_report(*arguments, piped=""):
    """Does the same, and prints how long it took."""
    began = time.monotonic()
    printed = report(*arguments, piped=piped)
    print(f"{time.monotonic() - began:.2f} s for {' '.join(arguments):.80}")
    return printed
