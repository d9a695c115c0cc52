#!/usr/bin/env python3
"""Cuts a long film from 200 tapes, and checks both lists against the transcripts' own times."""
import random
import re
import time
from pathlib import Path

from driver import DOWN, END, HOME, LEFT, RIGHT, Papercut

TAPES, WORDS, USED_TAPES, DELETIONS, CARDS = 200, 10_000, 5, 200, 20
FRAME_MS, PADDING_MS = 40, 200

# Every tape has the same words, with no gap long enough to be a pause.
random.seed(30)
words, now = [], 1000
for _ in range(WORDS):
    end = now + random.randint(100, 600)
    words.append((now, end))
    now = end + random.choice([0, 0, 15, 90, 500])

transcript = "start,end,word\n" + "".join(
    f"{start / 1000},{end / 1000},word{index}\n" for index, (start, end) in enumerate(words)
)
Path("tapes").mkdir()
for number in range(TAPES):
    Path(f"tapes/tape{number:03}.csv").write_text(transcript)

began = time.monotonic()
program = Papercut("tapes", "film")
opened = time.monotonic()

# Search every tape in vain, add whole tapes, and delete every fourth word from the start.
keys = "/zebra\r" + f" {END}\ro{DOWN}\r" * USED_TAPES + f"\t{HOME}" + f"{RIGHT * 3}d" * DELETIONS
assert program.finish(keys + "q") == 0
print(f"opened in {opened - began:.1f} s, edited in {time.monotonic() - opened:.1f} s")


def clip(tape, first, last):
    start = (words[first][0] - PADDING_MS) // FRAME_MS
    while first > 0 and start * FRAME_MS < words[first - 1][1]:
        start += 1
    has_next = last + 1 < WORDS
    stop = start
    while stop * FRAME_MS < words[last][1] + (PADDING_MS if has_next else 0):
        stop += 1
    while has_next and stop * FRAME_MS > words[last + 1][0]:
        stop -= 1
    return f"tape{tape:03}", start, stop


def frame(timecode):
    hours, minutes, seconds, frames = map(int, timecode.split(":"))
    return ((hours * 60 + minutes) * 60 + seconds) * 25 + frames


def clips_in(sheet):
    listed = re.findall(r"(tape\d+)  (\S+) to (\S+)", sheet)
    return [(name, frame(start), frame(stop)) for name, start, stop in listed]


expected = [clip(0, 4 * index, 4 * index + 2) for index in range(DELETIONS)]
expected.append(clip(0, 4 * DELETIONS, WORDS - 1))
expected += [clip(tape, 0, WORDS - 1) for tape in range(1, USED_TAPES)]

sheet = Path("film/cuts.txt").read_text()
assert clips_in(sheet) == expected
assert frame(sheet.split()[2]) == sum(stop - start for _, start, stop in expected)

# Reopen the film, and type a card before each word at its end, which parts one clip many times.
running_time = sheet.split()[2]
assert Papercut("tapes", "film").finish("\t" + f"{LEFT}tx\r{LEFT}" * CARDS + "q") == 0

name, start, stop = expected.pop()
middles = [(words[index - 1][1] + words[index][0]) / 2 for index in range(WORDS - CARDS, WORDS)]
edges = [start, *(int(middle / FRAME_MS + 0.5) for middle in middles), stop]
expected += [(name, *pair) for pair in zip(edges, edges[1:])]

sheet = Path("film/cuts.txt").read_text()
assert clips_in(sheet) == expected
assert sheet.split()[2] == running_time and sheet.count("TITLE CARD") == CARDS

# Start the first tape at ten hours, and shorten the last card. Then play the timeline through.
assert Papercut("tapes", "film").finish(f"T10:00:00:00\r\t{LEFT * 2}L1\rq") == 0

played, cards, now = [], [], 0
for number, event in enumerate(Path("film/film.edl").read_text().split("\n\n")[1:], 1):
    fields = event.split()
    start, stop, begins, ends = map(frame, fields[4:8])
    assert int(fields[0]) == number and begins == now and ends - begins == stop - start, event
    now = ends
    if fields[1] == "BL":
        cards.append(stop)
    else:
        first = frame("10:00:00:00") if fields[-1] == "tape000" else 0
        played.append((fields[-1], start - first, stop - first))

assert played == expected and cards == [75] * (CARDS - 1) + [25]
assert now == frame(running_time) + sum(cards)
