#!/usr/bin/env python3
"""Stalls the built page in the middle of a real video, and checks that it owns up."""
import sys

sys.dont_write_bytecode = True
from built_page import expect, run_in_page

# A recorder that's slow to start gives the show a head start, as no page test can. That mustn't hide
# a stumble that's only just long enough for a warning.
report = run_in_page(["recordings.js", "stumble.js"], startMs=150, lostMs=300)
expect("whether the video was saved", report["isSaved"], True)
expect("whether each warning is of a stumble", ["stumbled" in it for it in report["warnings"]], [True])
