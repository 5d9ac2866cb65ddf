#!/usr/bin/env python3
"""Records a real video of the opening piece in Chromium, and checks its picture against its sound.

picture.js has the page perform in slow motion, so that a busy machine still films every frame.
"""
import math
import sys

sys.dont_write_bytecode = True
from built_page import expect, run_in_page

# The keys that a video's three loops strike, numbered from the left, and worked out from the score.
KEYS = [7, 9, 4, 12, 10, 7, 5, 1, 4, 6, 8] * 3
BALLS = 4

# A ball can't be found while it's down at the keys or behind a hand, which lasts under two beats.
LONGEST_UNSEEN_FRAMES = 6


def check_balls(report):
    """The video has the frames that were on the stage, and each ball moves from start to end."""
    frames, moving_frames = report["frames"], set()
    longest_wait = (LONGEST_UNSEEN_FRAMES + 1) * report["longestFrameSeconds"]
    for ball in range(BALLS):
        seen = [(it["seconds"], it["balls"][ball]) for it in frames if it["balls"][ball]]
        moves = [at for (_, was), (at, now) in zip(seen, seen[1:]) if math.dist(was, now) > 3]
        moving_frames.update(moves)
        times = [0, *moves, report["seconds"]]
        expect(
            f"the stretches in which ball {ball + 1} is still or missing",
            [(start, end) for start, end in zip(times, times[1:]) if end - start > longest_wait],
            [],
        )

    filmed, staged = len(moving_frames), report["stagedFrames"]
    expect(f"whether {filmed} moving frames will do for {staged}", filmed >= 0.9 * staged, True)


def check_keys(report):
    """Each note's key lights as the note is heard, and no other key does."""
    frames = report["frames"]
    strikes = [
        (key, frame["seconds"])
        for before, frame in zip(frames, frames[1:])
        for key in frame["lit"]
        if key not in before["lit"]
    ]

    # The filming stops as a fourth loop's first ball strikes, so that may or may not be in it.
    if [key for key, _ in strikes[len(KEYS) :]] == KEYS[:1]:
        strikes.pop()
    heard = report["heard"]
    if len(heard) == len(KEYS) + 1:
        heard.pop()

    expect("the keys that light", [key for key, _ in strikes], KEYS)
    expect("the number of notes that are heard", len(heard), len(KEYS))

    # A note starts as its frame is painted, and a busy machine may take a while to show that frame.
    leeway = report["longestFrameSeconds"]
    expect(
        "keys that light at one time and are heard at another",
        [(key, lit, at) for (key, lit), at in zip(strikes, heard) if abs(lit - at) > leeway],
        [],
    )


report = run_in_page(["recordings.js", "webm.js", "picture.js"])
check_balls(report)
check_keys(report)

# Slow motion needs only a few frames a second, and the show at its own speed needs many more.
rate = report["frameRate"]
expect(f"whether {rate} frames a second is smooth", rate >= 30, True)
