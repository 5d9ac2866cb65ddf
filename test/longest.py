#!/usr/bin/env python3
"""Downloads the WAV file of a five-minute routine from the built page, and checks each note's time."""
import sys

sys.dont_write_bytecode = True
from built_page import expect, run_in_page
from longest_routine import ADDRESS, BEAT_SECONDS, NOTES, ROUND_SECONDS, THROWS

# A ball strikes two beats before it's thrown again, or from a 7 up, two and a half.
strikes = sorted(
    (beat + height - (2.5 if height >= 7 else 2)) % len(THROWS) * BEAT_SECONDS
    for beat, height in enumerate(THROWS)
)

report = run_in_page(["recordings.js", "longest.js"], ADDRESS)

# The last note has two seconds to ring out.
seconds = ROUND_SECONDS + 2
expect("the seconds", report["seconds"], seconds)
expect("the bytes", report["bytes"], 44 + seconds * 44100 * 4)
expect("the number of notes", len(report["heard"]), NOTES)
expect(
    "notes that are due at one time and heard at another",
    [(due, heard) for due, heard in zip(strikes, report["heard"]) if abs(due - heard) > 0.02],
    [],
)
