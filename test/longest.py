#!/usr/bin/env python3
"""Downloads the WAV file of a five-minute routine from the built page, and checks each note's time."""
import sys

sys.dont_write_bytecode = True
from built_page import expect, listen

H = "4.SA.sunny.study.9.7777777777777777.hjhjhjhjhjhjhjhj"
I = "4.SQ.spooky.study.9.9595959595959595.hjhjhjhjhjhjhjhj"
THROWS = [int(digit) for digit in ("7" * 64 + "78" + "95" * 32 + "67") * 3]
BEAT_SECONDS = 0.75

# A ball strikes two beats before it's thrown again, or from a 7 up, two and a half.
strikes = sorted(
    (beat + height - (2.5 if height >= 7 else 2)) % len(THROWS) * BEAT_SECONDS
    for beat, height in enumerate(THROWS)
)

report = listen(["film.js", "longest.js"], "/?routine=" + "~".join([H, I] * 3))
expect("the seconds and the bytes", (report["seconds"], report["bytes"]), (299, 44 + 299 * 44100 * 4))
expect("the number of notes", len(report["heard"]), 396)
expect(
    "notes that are due at one time and heard at another",
    [(due, heard) for due, heard in zip(strikes, report["heard"]) if abs(due - heard) > 0.02],
    [],
)
