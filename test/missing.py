#!/usr/bin/env python3
"""Runs the built program, $PROGRAM, with --missing on a week's feed and on captures of 100 MB."""
import itertools
import json
import os
import random
import string
import subprocess

SIZE = 100_000_000
NAMES = ["".join(letters) for letters in itertools.product(string.ascii_letters, repeat=3)]


def run(messages, *options):
    """Returns the list's lines, and the number of fragments that were reported."""
    feed = "".join(messages).encode()
    with open("errors", "w+b") as errors:
        done = subprocess.run([os.environ["PROGRAM"], "--missing", *options], timeout=60,
                              input=feed, stdout=subprocess.PIPE, stderr=errors)
        assert done.returncode == (1 if done.stdout else 0), done.returncode
        errors.seek(0)
        return done.stdout.decode().splitlines(), sum(1 for _ in errors)


def story(fields):
    return f"\x01{fields} 1\r\nK\r\n\x02Text.\x03071045 GMT jan 91\x04"


def fragment(fields):
    return story(fields).replace("\x02", "")


# Two agencies send 700 messages a day. The list is just those that were lost and not sent again.
rng = random.Random(7901)
fates = ["dropped", "damaged", "resent"] + ["intact"] * 7
messages, lost = [], []
for day, number, source in itertools.product(range(1, 8), range(1, 701), ["ap", "byn"]):
    fields = f"{source}{number:03} 3 pol"
    fate = rng.choice(fates) if 1 < number < 700 else "intact"
    messages += {"dropped": [], "damaged": [fragment(fields)], "intact": [story(fields)],
                 "resent": [fragment(fields), story(fields)]}[fate]
    if fate in ["dropped", "damaged"]:
        lost.append((source, day, number, "not_seen" if fate == "dropped" else "damaged"))
assert sorted(lost) == [(loss["source"], loss["round"], number, loss["status"])
                        for loss in map(json.loads, run(messages, "--json")[0])
                        for number in range(int(loss["first"]), int(loss["last"]) + 1)]

# A million rounds, each of which covers thousands of numbers with two stories. Their highest
# numbers take turns, or each would belong to the round before.
two_rounds = "".join(story(f"a{number:04} 3 pol") for number in [1, 9980, 2, 9000])
count = SIZE // len(two_rounds)
gaps = [(1, "a0002-a9979"), (1, "a9981-a9999"), (2, "a0001"), (2, "a0003-a8999")]
assert run([two_rounds] * count)[0] == [f"{gap} (round {2 * index + turn}): not seen"
                                        for index in range(count) for turn, gap in gaps]

# Over 280,000 series, which take turns.
series = [(name, digits) for name in NAMES for digits in [3, 4]]
lines, _ = run(story(f"{name}{number:0{digits}} 3 pol")
               for number in [1, 2, 3, 4, 5, 6, 7, 999] for name, digits in series)
assert lines == [f"{name}{8:0{digits}}-{name}{998:0{digits}} (round 1): not seen"
                 for name, digits in series]

# One number, with over a million fragments. Later stories replace all but the last.
labels = [f"a001 {priority} {name}" for name in NAMES for priority in range(1, 7)]
fragments = [fragment(label) for label in labels + labels[:600_000]] + [fragment("a001 9 pol")]
offset = sum(map(len, fragments[:-1]))
assert run(fragments + [story(label) for label in labels]) == (
    [f"a001 (round 1): damaged, priority 9, pol, offset {offset}"], len(fragments))
