#!/usr/bin/env python3
"""Changes transcripts under an open window, whose film uses 200 long tapes."""
import os
import time
from pathlib import Path

from driver import DOWN, Papercut

TAPES, WORDS = 200, 10_000

transcript = "start,end,word\n" + "".join(f"{at}.1,{at}.9,word{at}\n" for at in range(WORDS))
Path("tapes").mkdir()
for number in range(TAPES):
    Path(f"tapes/tape{number:03}.csv").write_text(transcript)

assert Papercut("tapes", "film").finish(f"\ro{DOWN}\r" * TAPES + "q") == 0
assert f"{TAPES} clips" in Path("film/cuts.txt").read_text()

# This change keeps the file's size and time, as a copy by `cp -p` can.
program = Papercut("tapes", "film")
last = Path("tapes/tape199.csv")
before = last.stat()
last.write_text(transcript.replace("\n7.1,", "\n7.2,"))
os.utime(last, ns=(before.st_atime_ns, before.st_mtime_ns))
began = time.monotonic()
program.press("+", "tape199 has changed")
print(f"warned in {time.monotonic() - began:.1f} s, of which half a second is the wait to save")

# A named pipe mustn't freeze the window.
first = Path("tapes/tape000.csv")
first.unlink()
os.mkfifo(first)
assert program.finish("q") == 0
assert b"tape000 can't be read" in program.last_output, program.last_output
