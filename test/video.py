#!/usr/bin/env python3
"""Records real videos of the built page in Chromium, and checks the sound that's in them.

The page tests have only a stand-in for the browser's recorder.
"""
import sys

sys.dont_write_bytecode = True
from built_page import expect, run_in_page

# This leaves room for a busy machine, and is less than a tick at the tempo that's filmed.
LEEWAY_SECONDS = 0.3


def check(query, notes, is_after_pause=False):
    """The video has all the sound that the page made while it was filmed, the silences included."""
    report = run_in_page(["recordings.js", "video.js"], f"/?{query}", isAfterPause=is_after_pause)
    played, heard = report["played"], report["heard"]
    expect(f"{query}: the notes played, and heard", (len(played), len(heard)), (notes, notes))
    pairs = [*zip(played, heard), (report["filmedSeconds"], report["soundSeconds"])]
    expect(
        f"{query}: notes, or the end, at one time on the stage and another in the video",
        [(live, filmed) for live, filmed in pairs if abs(live - filmed) > LEEWAY_SECONDS],
        [],
    )


# A silence can come between the notes, or before the first and after the last.
check("piece=smoky.study.7.500007000000.dhhhhhhhhhhh", notes=2)
check("piece=smoky.study.5.111500001111.hhhdhhhhhhhh", notes=1, is_after_pause=True)

# The second note is on the very last tick of the one loop that's filmed.
check("piece=smoky.study.7.005000070000.hhdhhhhohhhh", notes=2)

# One round of a routine whose acts have different tempos, and whose bridge has a note.
check("routine=1.QQ.smoky.study.4.4000.chhh~2.Qg.fiery.easy.4.0004.hhhj", notes=4)
