#!/usr/bin/env python3
"""Cuts a short film in the built program."""
from pathlib import Path

from driver import Papercut

Path("tapes").mkdir()
Path("tapes/beach.csv").write_text("start,end,word\n1,1.4,We\n1.5,1.9,um\n2,2.4,met.\n")
assert Papercut("tapes").finish("s\rq") == 0
