#!/usr/bin/env python3
"""Checks in Chromium that the browser's Back and Forward never cost her her piece.

Chromium brings a page back from its cache just as it was left. A page test always loads it afresh.
"""
import sys

sys.dont_write_bytecode = True
from built_page import expect, listen

FRIENDS = "fiery.easy.5.5313.hfgi"
LINK = f"/?piece={FRIENDS}"
MAKE_HERS = ["Smoky", "Lock beat 2"]
HERS = "smoky.lively.7.753163353453.kMeibhfgeijh"


def walk(address, steps):
    """Gives what a new browser shows at `address`, and after each step."""
    seen = listen(["history.js"], address, steps=steps)["seen"]
    expect(f"{steps}: whether any page came from the cache", any(it["isRestored"] for it in seen), True)
    return seen


def check_link_shelves_hers(address, steps):
    *_, wild, _, undone = walk(address, [*steps, "Wild", "Undo", "Undo"])
    expect(f"{steps}: the piece after Wild", wild["piece"], "fiery.wild.5.5313.hfgi")
    expect(f"{steps}: the shelf", wild["shelf"], [{"code": HERS, "name": "Smoky no. 1"}])
    expect(f"{steps}: the notices that name hers", sum("Smoky no. 1" in it for it in wild["notices"]), 1)
    expect(f"{steps}: the piece after two Undos", undone["piece"], HERS)


def check_own_page_has_hers():
    *_, back, wild = walk("/", ["Dreamy", LINK, "Undo", *MAKE_HERS, "back", "Wild"])
    expect("the piece after Back", back["piece"], HERS)
    expect("the piece after Wild", wild["piece"], HERS.replace("lively", "wild"))
    expect("the shelf after Wild", wild["shelf"], [])


check_link_shelves_hers(LINK, ["/", *MAKE_HERS, "back"])
check_link_shelves_hers("/", [LINK, "back", *MAKE_HERS, "forward"])
check_link_shelves_hers("/", ["Dreamy", LINK, "/", *MAKE_HERS, "back"])
check_own_page_has_hers()
