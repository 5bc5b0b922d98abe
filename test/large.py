#!/usr/bin/env python3
"""Runs the built program, $PROGRAM, on a large noisy feed and on feeds that could make it slow."""
import json
import os
import random
import re
import subprocess


def run_command(feed, *options):
    done = subprocess.run([os.environ["PROGRAM"], *options],
                          input=feed, capture_output=True, timeout=60)
    assert done.returncode == (1 if done.stderr else 0), done.stderr[-500:]
    return done


def run(feed, *options):
    return [json.loads(line) for line in run_command(feed, "--json", *options).stdout.splitlines()]


def position(piece):
    return f"offset {piece['offset']}, {piece['length']:,} bytes"


def text_of(index):
    return f"This is a line of story {index}, and of no other.\r\n" * (1 + index % 40)


# 20,000 stories, about 20 MB, that lose a fifth of their framing characters.
rng = random.Random(7901)
messages, intact = [], set()
for index in range(20_000):
    marks = ["" if rng.random() < 0.2 else mark for mark in "\x01\x02\x03\x04"]
    if all(marks):
        intact.add(index)
    soh, stx, etx, eot = marks
    messages.append(f"{soh}byn{index % 10_000:04} {1 + index % 6} pol 200\r\n{index}\r\n"
                    f"{stx}{text_of(index)}{etx}071045 GMT jan 91{eot}")

feed = "".join(messages).encode()
stories, fragments = run(feed), run(feed, "--damaged")
for story in stories:
    index = int(story["keywords"])
    assert (story["text"], story["priority"]) == (text_of(index), 1 + index % 6), story
assert intact == {int(story["keywords"]) for story in stories if not story["lost"]}

# This feed has no filler, so each message is one story or one fragment.
pieces = sorted(stories + fragments, key=lambda piece: piece["offset"])
assert [feed[p["offset"]:p["offset"] + p["length"]].decode() for p in pieces] == messages

# The listing has the same stories, and standard error has the position of every fragment.
done = run_command(feed)
heading = r"^Story (\w+) \((.*)\)\nPriority: (.*)\nCategory: (.*)\nKeywords: (.*)"
assert re.findall(heading, done.stdout.decode(), re.MULTILINE) == [
    ("byn" + story["number"], position(story), str(story["priority"]), "pol", story["keywords"])
    for story in stories]
assert re.findall(r"^    (.*)", done.stdout.decode(), re.MULTILINE) == [
    line for story in stories for line in story["text"].splitlines()]
assert re.findall(r"\((.*)\)", done.stderr.decode()) == [position(piece) for piece in fragments]

# A search that started over at each boundary would take hours on these.
last = b"\x01a001 1 i 1\r\nFlash\r\n\x02Whole.\x03\x04"
for unit in [b"\x01", b"\x04\r\n", b"a001 1 i 1 ", b"\x03071045 jan 91", b"0", b"a", b"\x16"]:
    assert [story["text"] for story in run(unit * 300_000 + last)] == ["Whole."], unit

# So would one that started over at each near miss inside a story.
for unit in ["a", "0", "a00 ", " b002 u pol 4 lead", " b002 u pol 4   ", "071045 GMT ",
             "071045 GMT jan 91   "]:
    text = f"It said {unit * 1_000_000}."
    assert [story["text"] for story in run(last.replace(b"Whole.", text.encode()))] == [text], unit

# A carrier's clean day gives no report, so one message that lost its SOH stands out.
day = [f"ZCZC WLA{index:03}\r\n\x01byn{index:04} 3 pol 200\r\n{index}\r\n"
       f"\x02{text_of(index)}\x03071045 GMT jan 91\x04\r\nNNNN\r\n" for index in range(2610)]
feed = "".join(day).encode()
assert [story["text"] for story in run(feed)] == [text_of(index) for index in range(2610)]
assert not run_command(feed).stderr and run(feed, "--damaged") == run(feed, "--missing") == []
before, message = day[700].removesuffix("\r\nNNNN\r\n").split("\x01")
fragments = run(feed.replace(b"\x01byn0700", b"byn0700"), "--damaged")
assert [piece["content"] for piece in fragments] == ["\r\nNNNN\r\n" + before, message]

# Routing and the filler around the signals may have any length, and gaps may be many.
for unit in [b"\x16", b"ZCZC", b"NNNN\r\n", b"0", b"a00 ", b"z\xfcrich "]:
    gap = b"NNNN" + b"\x16" * 1_000_000 + b"ZCZC" + unit * 1_000_000
    assert run(gap + last + gap, "--damaged") == [], unit
assert run((last + b"NNNNZCZC") * 300_000, "--damaged") == []

# One character tips the balance between UTF-8 and Latin-1, however many stray bytes there are.
strays = b"\xc3 " * 1_000_000
for count, accent in [(1_000_001, "ü"), (1_000_000, "Ã¼")]:
    [story] = run(last.replace(b"Whole.", strays + "ü".encode() * count))
    assert story["text"] == "Ã " * 1_000_000 + accent * count, count

# Every part that has no limit is written in full, in each output, from UTF-8 or from Latin-1.
information, keywords, line = (" ".join(f"{word}-{index}" for index in range(200_000))
                               for word in ["léad", "Zürich", "Grüezi"])
lines = [line] + [f"Line {index}" for index in range(200_000)]
text, trailer = "\r\n".join(lines), "071045 GMT jan 91 " + "N" * 32
message = f"\x01byn0183 2 pol 1234 {information}\r\n{keywords}\r\n\x02{text}\x03{trailer}\x04"
for encoding in ["utf-8", "latin-1"]:
    feed = message.encode(encoding)
    [story] = run(feed)
    assert story == {
        "offset": 0, "length": len(feed), "source": "byn", "number": "0183", "priority": 2,
        "category": "pol", "keywords": keywords, "word_count": 1234, "information": information,
        "trailer": trailer, "lost": [], "text": text}, encoding
    assert run_command(feed).stdout.decode().split("\n") == [
        f"Story byn0183 ({position(story)})", "Priority: 2", "Category: pol",
        f"Keywords: {keywords}", "Words:    1234", f"Info:     {information}",
        f"Trailer:  {trailer}", "", *(f"    {line}" for line in lines), "", ""], encoding

    damaged = message.replace("\x02", "")
    [fragment] = run(damaged.encode(encoding), "--damaged")
    assert fragment["content"] == damaged, encoding
    shown = damaged.translate(str.maketrans("\x01\x03\x04", "␁␃␄")).split("\r\n")
    assert run_command(damaged.encode(encoding), "--damaged").stdout.decode().split("\n")[1:] == [
        "", *(f"    {line}" for line in shown), "", ""], encoding
