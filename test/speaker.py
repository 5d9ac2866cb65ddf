#!/usr/bin/env python3
"""Checks which sounds the built page really starts in Chromium, and when.

A page test can't look into Web Audio, so this serves the site with speaker.js added to it. That
works the page's buttons, listens to each sound that's started, and sends back what it heard.
"""
import sys

sys.dont_write_bytecode = True
from built_page import expect, run_in_page

# The opening piece, worked out by hand from its score. Each note has its tick in the loop, its
# throw's height, and its key's number from the left.
TICKS = [2, 6, 8, 9, 12, 14, 16, 18, 20, 22, 24]
HEIGHTS = [5, 3, 5, 7, 3, 3, 6, 3, 5, 4, 3]
KEYS = [9, 4, 12, 10, 7, 5, 1, 4, 6, 8, 7]
TICK_SECONDS = 0.15

# One loop is played in each of these moods. Sunny comes twice, since the speaker keeps its sounds.
LOOPS = [
    ("Sunny", "piano", "E5 G4 A5 F5 C5 A4 D4 G4 B4 D5 C5"),
    ("Wistful", "piano", "Eb5 G4 Ab5 F5 C5 Ab4 D4 G4 Bb4 D5 C5"),
    ("Dreamy", "celesta", "E5 G4 A5 F#5 C5 A4 D4 G4 B4 D5 C5"),
    ("Fiery", "marimba", "E5 G4 Ab5 F5 C5 Ab4 Db4 G4 Bb4 Db5 C5"),
    ("Sunny", "piano", "E5 G4 A5 F5 C5 A4 D4 G4 B4 D5 C5"),
]


def check(report):
    expect("the number of loops", len(report["loops"]), len(LOOPS))
    first_start = report["loops"][0][0]["start"]
    for number, ((mood, voice, tune), sounds) in enumerate(zip(LOOPS, report["loops"])):

        def each(field):
            return [sound[field] for sound in sounds]

        expect(f"{mood}: the notes", " ".join(each("note")), tune)
        expect(f"{mood}: the voice", set(each("voice")), {voice})
        expect(f"{mood}: whether they reach the ears", set(each("isHeard")), {True})
        expect(f"{mood}: whether they reach a video", set(each("isRecorded")), {True})
        expect(
            f"{mood}: the loudness",
            [round(gain, 3) for gain in each("gain")],
            [round(0.28 + 0.03 * height, 3) for height in HEIGHTS],
        )
        expect(
            f"{mood}: the side that they come from",
            [round(pan, 3) for pan in each("pan")],
            [round(0.6 * (key - 7) / 7, 3) for key in KEYS],
        )
        expect(
            f"{mood}: the rhythm, in ticks",
            [round((start - first_start) / TICK_SECONDS, 3) for start in each("start")],
            [24 * number + tick - TICKS[0] for tick in TICKS],
        )
        expect(f"{mood}: early or late notes", [d for d in each("delay") if not 0 <= d <= 0.07], [])

    expect("the sounds while it's muted", report["muted"], [])
    expect("the sounds while the browser has suspended them", report["suspended"], [])


check(run_in_page(["speaker.js"], moods=[mood for mood, _, _ in LOOPS]))
