#!/usr/bin/env python3
"""Records real videos in Chromium while notes are ringing, and checks that none of those get in."""
import random
import sys

sys.dont_write_bytecode = True
from built_page import expect, run_in_page

# Its one note is an F4, which is struck 4.9 seconds into its video.
ONE_NOTE = "sunny.study.5.111500001111.hhhdhhhhhhhh"
FIRST_BOUNCE_SECONDS = 4.875

# A busy machine can make that note late, but hardly early.
LEEWAY_SECONDS = 0.3


def film(rounds, is_whole):
    """Each video is silent until its first bounce."""
    scripts = ["recordings.js", "leftovers.js"]
    videos = run_in_page(scripts, f"/?piece={ONE_NOTE}", rounds=rounds, isWhole=is_whole)["videos"]
    earliest = FIRST_BOUNCE_SECONDS - LEEWAY_SECONDS
    starts = [(steps, video["soundFrom"]) for steps, video in zip(rounds, videos)]
    expect(
        "the steps after which a video has a sound too early, and its time",
        [(steps, at) for steps, at in starts if at is not None and at < earliest],
        [],
    )
    return videos


def check_whole_video():
    [video] = film([["Hear the tune", "a note", 0.1]], is_whole=True)
    expect("the number of notes", len(video["heard"]), 1)


def check_openings():
    """Whatever was playing, however it ended and however lately, a video opens in silence."""
    rng = random.Random(0)
    setup = ["Keep this piece", "7531", "Wild", "Keep this piece", "Add to routine: Sunny no. 2"]
    sources = [["Perform Sunny no. 2"], ["Perform the routine"], ["Perform Sunny no. 2", "Video"]]
    rounds = [
        [*source, "a note", rng.choice([0, 0.3 * rng.random()]), *ending, "Perform Sunny no. 1"]
        for source in sources
        for ending in [[], ["Pause"], ["Mute"]]
    ]
    rounds[0] = [*setup, "Hear the tune", *rounds[0]]
    film(rounds, is_whole=False)


check_openings()
check_whole_video()
