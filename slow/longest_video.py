#!/usr/bin/env python3
"""Films a five-minute routine in real time, and checks that every note is in the video.

Run it by hand: stet build && SITE=site/tmp/site slow/longest_video.py
"""
import pathlib
import sys

sys.dont_write_bytecode = True
sys.path.insert(0, str(pathlib.Path(__file__).parents[1] / "test"))
from built_page import expect, listen

H = "4.SA.sunny.study.9.7777777777777777.hjhjhjhjhjhjhjhj"
I = "4.SQ.spooky.study.9.9595959595959595.hjhjhjhjhjhjhjhj"
LEEWAY_SECONDS = 0.3

address = "/?routine=" + "~".join([H, I] * 3)
report = listen(["film.js", "video.js"], address, seconds=600, isAfterPause=False)
played, heard = report["played"], report["heard"]
expect("the notes played", len(played), 396)
expect(
    "notes that were played, and aren't in the video at that time",
    [at for at in played if min(abs(at - filmed) for filmed in heard) > LEEWAY_SECONDS],
    [],
)
expect("whether the video has the whole round", report["soundSeconds"] >= 297, True)
