#!/usr/bin/env python3
"""Records real videos of the built page in Chromium, and checks the sound that's in them.

The page tests have only a stand-in for the browser's recorder.
"""
import sys

sys.dont_write_bytecode = True
from built_page import expect, listen

# This leaves room for a busy machine, and is less than a tick at the tempo that's filmed.
LEEWAY_SECONDS = 0.3


def check(code, notes):
    report = listen("video.js", f"/?piece={code}")
    played, heard = report["played"], report["heard"]
    expect(f"{code}: the number of notes played, and heard", (len(played), len(heard)), (notes, notes))
    expect(
        f"{code}: notes that aren't heard when they were played",
        [times for times in zip(played, heard) if abs(times[0] - times[1]) > LEEWAY_SECONDS],
        [],
    )


check("smoky.study.7.500007000000.dhhhhhhhhhhh", notes=2)
