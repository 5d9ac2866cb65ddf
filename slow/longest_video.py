#!/usr/bin/env python3
"""Films a five-minute routine in real time, and checks that every note is in the video.

Run it by hand: stet build && SITE=site/tmp/site slow/longest_video.py
"""
import pathlib
import sys

sys.dont_write_bytecode = True
sys.path.insert(0, str(pathlib.Path(__file__).parents[1] / "test"))
from built_page import expect, run_in_page
from longest_routine import ADDRESS, NOTES, ROUND_SECONDS

LEEWAY_SECONDS = 0.3

report = run_in_page(["recordings.js", "video.js"], ADDRESS, seconds=600, isAfterPause=False)
played, heard = report["played"], report["heard"]
expect("the notes played", len(played), NOTES)
expect(
    "notes that were played, and aren't in the video at that time",
    [at for at in played if min(abs(at - filmed) for filmed in heard) > LEEWAY_SECONDS],
    [],
)
expect("whether the video has the whole round", report["soundSeconds"] >= ROUND_SECONDS, True)
