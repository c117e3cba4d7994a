#!/usr/bin/env python3
"""Has the built program export into a folder where each file is a link to another inside it."""
import os
import signal
from pathlib import Path

from driver import export

FILES = ["timeline.csv", "sequence.xml"]


def main():
    signal.alarm(60)
    os.makedirs("day/edit")
    Path("day/clips.csv").write_text("device,clip,start,frames,rate\nAna,A001.MP4,10:00:00,25,25\n")
    for name in FILES:
        os.symlink(f"edit/{name}", f"day/{name}")

    export("day")
    for name in FILES:
        assert os.path.islink(f"day/{name}"), name
        assert "A001.MP4" in Path(f"day/edit/{name}").read_text(), name


main()
