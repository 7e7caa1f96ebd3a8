#!/usr/bin/env python3
# Checks each command of the built program, $PROGRAM, against Python's own encoders, on random texts.
import json
import os
import random
import subprocess

WIDTHS = {"\u0301": 0, "語": 2, "😀": 2, "\r": 0}
PIECES = ["a", "b", " ", "\t", "é", "e\u0301", "語", "😀", "\x7f", "\x80", "\u07ff", "\u0800",
          "\uffff", "\U00010000", "\U0010ffff"]


def columns(line):
    total = 0
    for char in line:
        total += 4 - total % 4 if char == "\t" else WIDTHS.get(char, 1)
    return total


SIZES = {
    "byte": lambda text: len(text.encode("utf-8")),
    "utf16": lambda text: len(text.encode("utf-16-le")) // 2,
    "char": len,
    "column,tabs=4": columns,
}
EXACT = [prefix + unit for prefix in ("", "line@1:") for unit in ("byte", "utf16", "char")]
COLUMNS = "line@1:column,tabs=4"


def position(text, convention, index):
    before = text[:index]
    size = SIZES[convention.split(":")[-1]]
    if ":" not in convention:
        return str(size(before))
    lines = before.split("\n")
    return f"{len(lines)}:{size(lines[-1])}"


def span(text, convention, start, end):
    return f"{position(text, convention, start)}-{position(text, convention, end)}"


def save(name, text):
    with open(name, "wb") as file:
        file.write(text.encode("utf-8"))


def run(arguments, places=()):
    done = subprocess.run([os.environ["PROGRAM"], *arguments.split(), "--widths", "widths"],
                          input="\n".join(places), capture_output=True, encoding="utf-8")
    assert done.returncode in (0, 1), done.stderr
    return [line.split("\t") for line in done.stdout.splitlines()]


def check_convert(text):
    boundaries = range(len(text) + 1)
    for source in EXACT:
        places = [position(text, source, index) for index in boundaries]
        for target in EXACT:
            expected = [[places[index], position(text, target, index)] for index in boundaries]
            assert run(f"convert text --from {source} --to {target}", places) == expected

    rows = run(f"convert text --from char --to {COLUMNS}", map(str, boundaries))
    assert [row[1] for row in rows] == [position(text, COLUMNS, index) for index in boundaries]
    for index, row in enumerate(rows):
        is_shared = text[index:index + 1] == "\u0301" or text[max(index - 1, 0):index] == "\r"
        assert (len(row) == 3) == is_shared, row


def check_inside(text):
    for unit in ("byte", "utf16"):
        valid = {position(text, unit, index) for index in range(len(text) + 1)}
        places = [str(offset) for offset in range(SIZES[unit](text))]
        rows = run(f"convert text --from {unit} --to char", places)
        assert [row[0] for row in rows if row[1] != "-"] == [at for at in places if at in valid]
        assert all("is inside U+" in row[2] for row in rows if row[1] == "-")


# Follows each character by its original index, and expects a range around it to do the same.
def check_carry(text):
    source, edits_in, target = random.choices(EXACT, k=3)
    edited, origins, edits = text, list(range(len(text))), ""
    for _ in range(20):
        start = random.randint(0, len(edited))
        end = min(start + random.randint(0, 3), len(edited))
        new = "".join(random.choices(PIECES + ["\n", "\r\n"], k=random.randint(0, 2)))
        edits += f"{span(edited, edits_in, start, end)} {json.dumps(new)}\n"
        edited = edited[:start] + new + edited[end:]
        origins[start:end] = [None] * len(new)

    save("edits", edits)
    check_followed(text, edited, origins, source, target, f"--edits-in {edits_in}")


def check_followed(text, edited, origins, source, target, options=""):
    rows = run(f"carry text edits --from {source} --to {target} {options}",
               [span(text, source, index, index + 1) for index in range(len(text))])
    assert len(rows) == len(text)
    for index, row in enumerate(rows):
        if index in origins:
            at = origins.index(index)
            assert row[1:] == [span(edited, target, at, at + 1)], row
        else:
            assert row[2].startswith(("lost:", "changed:")), row


# The same through batches, whose edits are listed in any order that keeps insertions at one place.
def check_batches(text):
    edited, origins, batches = text, list(range(len(text))), []
    for _ in range(3):
        edits, end = [], 0
        while (start := end + random.choice([0, 0, 1, 9])) <= len(edited):
            end = min(start + random.randint(0, 2), len(edited))
            new = "".join(random.choices(PIECES + ["\n", "\r\n"], k=random.randint(0, 2)))
            if "\r\n" in (edited[start - 1:start + 1], edited[end - 1:end + 1]):
                check_cut(batches, json_edit(edited, start, end, new))
            else:
                edits.append((start, end, new))

        ranks = {edit[:2]: random.random() for edit in edits}
        batches.append([json_edit(edited, *edit) for edit in sorted(edits, key=lambda edit: ranks[edit[:2]])])
        for start, end, new in reversed(edits):
            edited = edited[:start] + new + edited[end:]
            origins[start:end] = [None] * len(new)

    save("edits", json.dumps(batches))
    source, target = random.choices(EXACT, k=2)
    check_followed(text, edited, origins, source, target)


# An edit that starts or ends inside a CR LF stops the run.
def check_cut(batches, edit):
    save("edits", json.dumps(batches + [[edit]]))
    done = subprocess.run([os.environ["PROGRAM"], *"carry text edits --from byte 0".split()],
                          capture_output=True, encoding="utf-8")
    assert (done.returncode, done.stdout) == (2, ""), edit
    assert f"edit {sum(map(len, batches)) + 1}: " in done.stderr, done.stderr
    assert "past the end of its line" in done.stderr, done.stderr


def json_edit(text, start, end, new):
    def at(index):
        lines = text[:index].split("\n")
        return {"line": len(lines) - 1, "character": SIZES["utf16"](lines[-1])}

    return {"range": {"start": at(start), "end": at(end)}, "newText": new}


def check_detect(text):
    for convention in EXACT + [COLUMNS]:
        # Only a sample that splits a CR LF can rule out crlf=1 within lines.
        starts = random.sample(range(len(text) - 3), 30) + [text.index("\n")]
        save("samples", "".join(
            f"{span(text, convention, at, at + 3)} {json.dumps(text[at:at + 3])}\n" for at in starts))
        assert run("detect text samples") == [[convention]], convention


random.seed(1)
save("widths", "301 0\n8A9E 2\n1F600 2\n")
for ending in ["\n", "\r\n"] * 3:
    text = "".join(random.choices(PIECES + [ending], k=300))
    save("text", text)
    check_convert(text)
    check_inside(text)
    check_carry(text)
    check_batches(text)
    check_detect(text)
