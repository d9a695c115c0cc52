#!/usr/bin/env python3
"""Cuts a short film in the built program."""
from pathlib import Path

from driver import BACKSPACE, END, HOME, LEFT, Papercut

Path("tapes").mkdir()
Path("tapes/beach.csv").write_text("start,end,word\n1,1.4,We\n1.5,1.9,um\n2,2.4,met.\n")
assert Papercut("tapes", "film").finish("s\rq") == 0

# Reopen the film, and delete the "um".
assert Papercut("tapes", "film").finish(f"\t{LEFT}{BACKSPACE}q") == 0
sheet = Path("film/cuts.txt").read_text()
assert "beach  00:00:00:20 to 00:00:01:12  17 frames" in sheet, sheet
assert "beach  00:00:01:23 to 00:00:02:10  12 frames" in sheet, sheet
assert sheet.startswith("Running time 00:00:01:04 (29 frames, 2 clips"), sheet

# On the sample tapes, look at a card and paste words over themselves, and then redo.
SAMPLES = Path(__file__).resolve().parent.parent / "sample-tapes"
for film, keys, frames in [
    ("card", "tTitle\r" + "s\r" * 3 + f"uuu\t{HOME}\r\rrrr", 274),
    ("paste", "s\r" * 2 + f"u\t{HOME} {END}y{HOME} {END}pr", 63),
]:
    assert Papercut(SAMPLES, film).finish(keys + "q") == 0
    assert f"({frames} frames" in Path(film, "cuts.txt").read_text()
