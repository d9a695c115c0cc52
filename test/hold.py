#!/usr/bin/env python3
"""Holds the toast, which is the last thing said on the sample wedding tape."""
from pathlib import Path

from driver import LEFT, Papercut

TAPES = Path(__file__).resolve().parent.parent / "sample-tapes"

ENTRY = """
   1  1997-wedding  00:12:55:13 to 00:12:59:11  98 frames
      by the clock, 0:12:55.520 to 0:12:59.440
      in the film at 00:00:00:00
      "To Ann and Joe!"
"""


def lists_after(keys):
    assert Papercut(TAPES, "film").finish(keys + "q") == 0
    return Path("film/cuts.txt").read_text(), Path("film/film.edl").read_text()


unheld = lists_after("/to ann\rs\r")
assert "00:12:55:13 to 00:12:56:24  36 frames" in unheld[0], unheld

sheet, timeline = lists_after(f"\t{LEFT}H2.5\r")
assert sheet.startswith("Running time 00:00:03:23 ") and sheet.endswith(ENTRY), sheet
assert "00:12:55:13 00:12:59:11 00:00:00:00 00:00:03:23\n" in timeline, timeline

assert lists_after(f"\t{LEFT}H0\r") == unheld
