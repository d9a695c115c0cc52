#!/usr/bin/env python3
"""Follows README.md's "Try it", and opens that film as it was saved before cards had a length."""
from pathlib import Path

from driver import HOME, RIGHT, Papercut

PROJECT = Path(__file__).resolve().parent.parent
TAPES = PROJECT / "sample-tapes"

TIMELINE = b"""\
TITLE: papercut
FCM: NON-DROP FRAME

001  BL       V     C        00:00:00:00 00:00:03:00 00:00:00:00 00:00:03:00
* TITLE CARD: Thirty years

002  AX       AA/V  C        00:01:05:19 00:01:06:20 00:00:03:00 00:00:04:01
* FROM CLIP NAME: 2006-beach

003  AX       AA/V  C        00:01:07:05 00:01:09:09 00:00:04:01 00:00:06:05
* FROM CLIP NAME: 2006-beach
"""

SHEET = """\
Running time 00:00:03:05 (80 frames, 2 clips, 1 title card)
With cards 00:00:06:05 (155 frames)
Times are hours:minutes:seconds:frames at 25 fps, from the start of each tape.
A clip plays up to its stop time, and doesn't include that frame.

   1  TITLE CARD  75 frames
      in the film at 00:00:00:00
      "Thirty years"

   2  2006-beach  00:01:05:19 to 00:01:06:20  26 frames
      by the clock, 0:01:05.760 to 0:01:06.800
      in the film at 00:00:03:00
      "We met,"

   3  2006-beach  00:01:07:05 to 00:01:09:09  54 frames
      by the clock, 0:01:07.200 to 0:01:09.360
      in the film at 00:00:04:01
      "at the end of the pier."
"""

OLDER_FILM = """\
{
  "fps": "25",
  "padding_ms": 200,
  "tapes": {"2006-beach": "cc38046aca28d123b42d55955120ef10a9455268db27940f3b4bd11f1f8119ac"},
  "pauses": {"2006-beach": "c5620ae4b0133ddba13adb306542e385686ac0400578aeea7ac3a9b5cf01ded8"},
  "film": [
    {"card": "Thirty years"},
    {"passage": {"tape": "2006-beach", "from": 6, "to": 8}},
    {"passage": {"tape": "2006-beach", "from": 9, "to": 15}}
  ],
  "corrections": []
}
"""

assert f"```\n{SHEET}```" in (PROJECT / "README.md").read_text(encoding="utf-8")
assert Papercut(TAPES, "new").finish(f"tThirty years\r/pier\rs\r\t{HOME}{RIGHT * 3}dq") == 0

Path("older").mkdir()
Path("older/film.json").write_text(OLDER_FILM)
assert Papercut(TAPES, "older").finish("q") == 0

for folder in ["new", "older"]:
    assert Path(folder, "film.edl").read_bytes() == TIMELINE, folder
    assert Path(folder, "cuts.txt").read_text() == SHEET, folder
