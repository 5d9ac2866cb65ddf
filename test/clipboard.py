#!/usr/bin/env python3
"""Checks that the pattern is still handed over by a browser that refuses to copy it.

A page test's browser never refuses.
"""
import sys

sys.dont_write_bytecode = True
from built_page import expect, run_in_page

NOTICE = "This browser wouldn’t copy the pattern. Here it is: 753163353453"

notices = run_in_page(["clipboard.js"], waitMs=15_000)["notices"]

# The cross is the notice's button.
expect("the notices that are up after 15 seconds", notices, [NOTICE + "×"])
