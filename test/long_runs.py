#!/usr/bin/env python3
# Checks that the built program, $PROGRAM, stays quick on a long run of one character. Each command
# takes about a second at most, and would take minutes if it walked the run for each place in it.
import os
import subprocess

COUNT = 50_000


def save(name, text):
    with open(name, "wb") as file:
        file.write(text.encode("utf-8"))


def run(arguments, places=()):
    done = subprocess.run([os.environ["PROGRAM"], *arguments.split(), "--widths", "widths"],
                          input="\n".join(places), capture_output=True, encoding="utf-8", timeout=30)
    return done.returncode, [line.split("\t") for line in done.stdout.splitlines()]


save("widths", "301 0\n")
save("text", "a" + "\u0301" * COUNT + " word")
save("samples", "0:1-0:5 \u0301\n")
assert run("detect text samples") == (1, [])
