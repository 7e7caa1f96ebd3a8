#!/usr/bin/env python3
# Carries 100,000 places through a batch of 100,000 edits on 10 MB, with the built program, $PROGRAM.
# Each run has to take under ten seconds.
import json
import os
import random
import subprocess

COUNT = 100_000
LINE = "😀 old word " + "x" * 85 + "\n"


def as_json(edits):
    return json.dumps([
        {"range": {"start": {"line": line, "character": start},
                   "end": {"line": line, "character": end}}, "newText": text}
        for line, start, end, text in edits], indent=2)


def as_lines(edits):
    return "".join(f"{line}:{start}-{line}:{end} {json.dumps(text)}\n" for line, start, end, text in edits)


def save(name, text):
    with open(name, "wb") as file:
        file.write(text.encode("utf-8"))


def check(text, edits, answers):
    save("text", text)
    random.shuffle(edits)
    for listed in (as_json(edits), as_lines(edits) + "---\n" * COUNT):
        save("edits", listed)
        done = subprocess.run(
            [os.environ["PROGRAM"], *"carry text edits --batches --from line:utf16".split()],
            input="\n".join(place for place, _ in answers), capture_output=True, encoding="utf-8", timeout=10)
        assert done.returncode == 0, done.stderr
        assert done.stdout == "".join(f"{place}\t{answer}\n" for place, answer in answers)


random.seed(1)

# A rename on every line.
check(LINE * COUNT, [(line, 3, 6, "newer") for line in range(COUNT)],
      [(f"{line}:7-{line}:11", f"{line}:9-{line}:13") for line in range(COUNT)])

# A formatter breaks up one long line.
check(LINE.replace("\n", " ") * COUNT, [(0, 98 * at + 97, 98 * at + 98, "\n") for at in range(COUNT)],
      [(f"0:{98 * at + 7}-0:{98 * at + 11}", f"{at}:7-{at}:11") for at in range(COUNT)])

# Every edit touches every place.
check(LINE * COUNT, [(0, 7, 7, "+"), (0, 9, 9, "")] * (COUNT // 2),
      [("0:7-0:11", "0:50007-0:50011"), ("0:7", "0:50007"), ("0:9", "0:50009")] * (COUNT // 3 + 1))
