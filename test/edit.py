#!/usr/bin/env python3
"""Cuts a short film in the built program."""
from pathlib import Path

from driver import Papercut

Path("tapes").mkdir()
Path("tapes/beach.csv").write_text("start,end,word\n1,1.4,We\n1.5,1.9,um\n2,2.4,met.\n")
assert Papercut("tapes", "film").finish("s\rq") == 0

# Reopen the film, and delete the "um".
assert Papercut("tapes", "film").finish("\t\x1b[D\x7fq") == 0
sheet = Path("film/cuts.txt").read_text()
assert "beach  00:00:00:20 to 00:00:01:12  17 frames" in sheet, sheet
assert "beach  00:00:01:23 to 00:00:02:10  12 frames" in sheet, sheet
assert sheet.startswith("Running time 00:00:01:04 (29 frames, 2 clips"), sheet
