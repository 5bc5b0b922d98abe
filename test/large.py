#!/usr/bin/env python3
"""Runs the built program, $PROGRAM, on a large noisy feed and on feeds that could make it slow."""
import json
import os
import random
import re
import subprocess


def run_command(feed, *options):
    done = subprocess.run([os.environ["PROGRAM"], *options],
                          input=feed, capture_output=True, timeout=60)
    assert done.returncode == (1 if done.stderr else 0), done.stderr[-500:]
    return done


def run_json(feed, *options):
    return [json.loads(line) for line in run_command(feed, "--json", *options).stdout.splitlines()]


def story_texts(feed):
    return [story["text"] for story in run_json(feed)]


def position(piece):
    return f"offset {piece['offset']}, {piece['length']:,} bytes"


def text_of(index):
    return f"This is a line of story {index}, and of no other.\r\n" * (1 + index % 40)


def flash(text=b"Whole."):
    """Returns an intact message with this text."""
    return b"\x01a001 1 i 1\r\nFlash\r\n\x02" + text + b"\x03\x04"


def noisy_messages():
    """Returns 20,000 messages, about 20 MB, that lose a fifth of their framing characters, and the
    indexes of those that lost none."""
    rng = random.Random(7901)
    messages, intact = [], set()
    for index in range(20_000):
        marks = ["" if rng.random() < 0.2 else mark for mark in "\x01\x02\x03\x04"]
        if all(marks):
            intact.add(index)
        soh, stx, etx, eot = marks
        messages.append(f"{soh}byn{index % 10_000:04} {1 + index % 6} pol 200\r\n{index}\r\n"
                        f"{stx}{text_of(index)}{etx}071045 GMT jan 91{eot}")
    return messages, intact


def check_noisy_feed_is_split_as_sent():
    messages, intact = noisy_messages()
    feed = "".join(messages).encode()
    stories, fragments = run_json(feed), run_json(feed, "--damaged")
    for story in stories:
        index = int(story["keywords"])
        assert (story["text"], story["priority"]) == (text_of(index), 1 + index % 6), story
    assert intact == {int(story["keywords"]) for story in stories if not story["lost"]}

    # This feed has no filler, so each message is one story or one fragment.
    pieces = sorted(stories + fragments, key=lambda piece: piece["offset"])
    assert [feed[p["offset"]:p["offset"] + p["length"]].decode() for p in pieces] == messages


def check_listing_and_reports_agree_with_json():
    messages, _ = noisy_messages()
    feed = "".join(messages).encode()
    stories, fragments = run_json(feed), run_json(feed, "--damaged")
    done = run_command(feed)
    listing, reports = done.stdout.decode(), done.stderr.decode()

    heading = r"^Story (\w+) \((.*)\)\nPriority: (.*)\nCategory: (.*)\nKeywords: (.*)"
    assert re.findall(heading, listing, re.MULTILINE) == [
        ("byn" + story["number"], position(story), str(story["priority"]), "pol", story["keywords"])
        for story in stories]
    assert re.findall(r"^    (.*)", listing, re.MULTILINE) == [
        line for story in stories for line in story["text"].splitlines()]
    assert re.findall(r"\((.*)\)", reports) == [position(piece) for piece in fragments]


def check_many_boundaries_are_quick():
    """A search that started over at each boundary would take hours on these."""
    for unit in [b"\x01", b"\x04\r\n", b"a001 1 i 1 ", b"\x03071045 jan 91", b"0", b"a", b"\x16"]:
        assert story_texts(unit * 300_000 + flash()) == ["Whole."], unit


def check_many_near_misses_are_quick():
    """A search that started over at each near miss inside a story would take hours on these."""
    for unit in ["a", "0", "a00 ", " b002 u pol 4 lead", " b002 u pol 4   ", "071045 GMT ",
                 "071045 GMT jan 91   "]:
        text = f"It said {unit * 1_000_000}."
        assert story_texts(flash(text.encode())) == [text], unit


def carriers_day():
    return [f"ZCZC WLA{index:03}\r\n\x01byn{index:04} 3 pol 200\r\n{index}\r\n"
            f"\x02{text_of(index)}\x03071045 GMT jan 91\x04\r\nNNNN\r\n" for index in range(2610)]


def check_carriers_clean_day_gives_no_report():
    feed = "".join(carriers_day()).encode()
    assert story_texts(feed) == [text_of(index) for index in range(2610)]
    assert not run_command(feed).stderr
    assert run_json(feed, "--damaged") == run_json(feed, "--missing") == []


def check_lost_soh_stands_out_in_carriers_day():
    day = carriers_day()
    routing, message = day[700].removesuffix("\r\nNNNN\r\n").split("\x01")
    feed = "".join(day).encode().replace(b"\x01byn0700", b"byn0700")
    fragments = run_json(feed, "--damaged")
    assert [piece["content"] for piece in fragments] == ["\r\nNNNN\r\n" + routing, message]


def check_gaps_may_be_long_or_many():
    for unit in [b"\x16", b"ZCZC", b"NNNN\r\n", b"0", b"a00 ", b"z\xfcrich "]:
        gap = b"NNNN" + b"\x16" * 1_000_000 + b"ZCZC" + unit * 1_000_000
        assert run_json(gap + flash() + gap, "--damaged") == [], unit
    assert run_json((flash() + b"NNNNZCZC") * 300_000, "--damaged") == []


def check_one_character_tips_utf8_against_a_million_strays():
    strays = b"\xc3 " * 1_000_000
    for count, accent in [(1_000_001, "ü"), (1_000_000, "Ã¼")]:
        feed = flash(strays + "ü".encode() * count)
        assert story_texts(feed) == ["Ã " * 1_000_000 + accent * count], count


def long_message():
    """Returns a message in which every part that has no limit is over 2 MB, and those parts."""
    information, keywords, line = (" ".join(f"{word}-{index}" for index in range(200_000))
                                   for word in ["léad", "Zürich", "Grüezi"])
    text = "\r\n".join([line] + [f"Line {index}" for index in range(200_000)])
    trailer = "071045 GMT jan 91 " + "N" * 32
    message = f"\x01byn0183 2 pol 1234 {information}\r\n{keywords}\r\n\x02{text}\x03{trailer}\x04"
    return message, (information, keywords, text, trailer)


def listed_lines(text):
    """Returns the lines that follow an entry's heading in the listing."""
    return ["", *(f"    {line}" for line in text.split("\r\n")), "", ""]


def check_long_story_is_written_in_full(encoding):
    message, (information, keywords, text, trailer) = long_message()
    feed = message.encode(encoding)
    [story] = run_json(feed)
    assert story == {
        "offset": 0, "length": len(feed), "source": "byn", "number": "0183", "priority": 2,
        "category": "pol", "keywords": keywords, "word_count": 1234, "information": information,
        "trailer": trailer, "lost": [], "text": text}, encoding
    assert run_command(feed).stdout.decode().split("\n") == [
        f"Story byn0183 ({position(story)})", "Priority: 2", "Category: pol",
        f"Keywords: {keywords}", "Words:    1234", f"Info:     {information}",
        f"Trailer:  {trailer}", *listed_lines(text)], encoding


def check_long_fragment_is_written_in_full(encoding):
    message, _ = long_message()
    damaged = message.replace("\x02", "")
    feed = damaged.encode(encoding)
    [fragment] = run_json(feed, "--damaged")
    assert fragment["content"] == damaged, encoding
    shown = damaged.translate(str.maketrans("\x01\x03\x04", "␁␃␄"))
    listing = run_command(feed, "--damaged").stdout.decode()
    assert listing.split("\n")[1:] == listed_lines(shown), encoding


def main():
    check_noisy_feed_is_split_as_sent()
    check_listing_and_reports_agree_with_json()
    check_many_boundaries_are_quick()
    check_many_near_misses_are_quick()
    check_carriers_clean_day_gives_no_report()
    check_lost_soh_stands_out_in_carriers_day()
    check_gaps_may_be_long_or_many()
    check_one_character_tips_utf8_against_a_million_strays()
    for encoding in ["utf-8", "latin-1"]:
        check_long_story_is_written_in_full(encoding)
        check_long_fragment_is_written_in_full(encoding)


main()
