#!/usr/bin/env python3
"""Records real videos in Chromium while notes are ringing, and checks that none of those get in."""
import sys

sys.dont_write_bytecode = True
from built_page import expect, listen

# Its one note is an F4, which is struck 4.9 seconds into its video.
ONE_NOTE = "sunny.study.5.111500001111.hhhdhhhhhhhh"
FIRST_BOUNCE_SECONDS = 4.875

# A busy machine can make that note late, but hardly early.
LEEWAY_SECONDS = 0.3


def check(address, steps):
    report = listen(["film.js", "leftovers.js"], address, steps=steps)
    seconds = report["silentSeconds"]
    is_silent = seconds > FIRST_BOUNCE_SECONDS - LEEWAY_SECONDS
    expect(f"{steps}: whether {seconds:.2f} seconds of silence reach the first bounce", is_silent, True)
    expect(f"{steps}: the number of notes", len(report["heard"]), 1)


check(f"/?piece={ONE_NOTE}", ["Hear the tune", "a note", 0.1])
