#!/usr/bin/env python3
# Checks that the built program, $PROGRAM, stays quick on a long run of one character. Each command
# takes about a second at most, and would take minutes if it walked the run for each place in it.
import json
import os
import subprocess

COUNT = 50_000


def save(name, text):
    with open(name, "wb") as file:
        file.write(text.encode("utf-8"))


def run(arguments, places=()):
    done = subprocess.run([os.environ["PROGRAM"], *arguments.split(), "--widths", "widths"],
                          input="\n".join(places), capture_output=True, encoding="utf-8", timeout=30)
    return done.returncode, [line.split("\t") for line in done.stdout.splitlines()]


# Asks for the ranges that end at every boundary in the run.
def check_ranges(command, convention, size):
    _, rows = run(f"{command} --from char --to {convention}", (f"0-{end + 1}" for end in range(size)))
    assert len(rows) == size
    exact = [row for row in rows if len(row) == 2]
    back = run(f"{command} --from {convention} --to char", (answer for _, answer in exact))
    assert exact and back == (0, [[answer, place] for place, answer in exact])


save("widths", "301 0\nD 0\n1F600 2\n")
save("no_edits", "")
for piece in ["\u0301", "\r", "\r\n", "\n", "\t", "😀"]:
    text = "a" + piece * (COUNT // len(piece))
    save("text", text)
    check_ranges("convert text", "line:column,end=last-char", len(text))
    check_ranges("convert text", "line:column", len(text))
    check_ranges("convert text", "byte,crlf=1,end=last-unit", len(text))
    check_ranges("carry text no_edits", "line:column,end=last-unit", len(text))

    # The word is all through the run, but no convention gives it this end.
    save("samples", f"0:1-9:9 {json.dumps(piece)}\n")
    assert run("detect text samples") == (1, [])
