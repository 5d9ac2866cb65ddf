#!/usr/bin/env python3
"""Checks in Chromium that the browser's Back and Forward never cost her her piece.

Chromium brings a page back from its cache just as it was left. A page test always loads it afresh.
"""
import random
import sys

sys.dont_write_bytecode = True
from built_page import expect, run_in_page

FRIENDS = "fiery.easy.5.5313.hfgi"
LINK = f"/?piece={FRIENDS}"
OPENING = "sunny.lively.7.753163353453.kmeibhfgeijh"
MAKE_HERS = ["Smoky", "Lock beat 2"]
HERS = "smoky.lively.7.753163353453.kMeibhfgeijh"


def walk(address, steps):
    """Gives what a new browser shows at `address`, and after each step."""
    seen = run_in_page(["history.js"], address, steps=steps)["seen"]
    expect(f"{steps}: whether any page was cached", any(it["leftWith"] for it in seen), True)
    return seen


def check_link_shelves_hers(address, steps):
    *_, wild, _, undone = walk(address, [*steps, "Wild", "Undo", "Undo"])
    expect(f"{steps}: the piece after Wild", wild["piece"], "fiery.wild.5.5313.hfgi")
    expect(f"{steps}: the shelf", wild["shelf"], [{"code": HERS, "name": "Smoky no. 1"}])
    expect(f"{steps}: the notices that name hers", sum("Smoky no. 1" in it for it in wild["notices"]), 1)
    expect(f"{steps}: the piece after two Undos", undone["piece"], HERS)


def check_own_page_has_hers():
    *_, back, wild = walk("/", ["Dreamy", LINK, "Undo", *MAKE_HERS, "back", "Wild"])
    expect("the piece after Back", back["piece"], HERS)
    expect("the piece after Wild", wild["piece"], HERS.replace("lively", "wild"))
    expect("the shelf after Wild", wild["shelf"], [])


def check_warning_stays_true():
    steps = [*MAKE_HERS, "fill the storage", LINK, "Wild", LINK, "Undo", "Sunny", "back", "Undo"]
    *_, back, undone = walk("/", steps)
    expect("the piece after Back", back["piece"], "sunny.wild.5.5313.hfgi")
    expect("the warnings", sum("Undo still has it." in it for it in back["notices"]), 1)
    expect("the piece that Undo has", undone["piece"], HERS)


def check_own_draft_is_not_shelved():
    """The longer piece fits in the tab's own storage, but not in what the tabs share."""
    steps = [LINK, "Undo", "Smoky", "fill the storage", "16 beats", "Wild"]
    seen = walk("/", [*steps, "back", "Fiery", "reload", "Easy"])
    notices = [text for it in seen for text in it["notices"]]
    expect("the cards", [card for it in seen for card in it["cards"]], [])
    expect("the notices of the shelf", [text for text in notices if "shelf" in text], [])


MOODS = ["Sunny", "Dreamy", "Smoky", "Wistful", "Spooky", "Fiery"]
MOVES = ["/", LINK, "/?piece=smoky.easy.5.4444.efgh", "reload", *["back", "forward"] * 3]


def check_random_walk(seed):
    """However she reaches a page, hers is the tab's latest piece, and only that is ever shelved."""
    rng = random.Random(seed)
    steps = [rng.choice(rng.choice([MOVES, MOVES, [*MOODS, "Undo"]])) for _ in range(40)]
    seen = walk("/", steps)
    own, shelf = OPENING, []
    for count, (step, before, after) in enumerate(zip(steps, seen, seen[1:]), 1):
        where = f"{steps[:count]}: "
        was_link, linked = before["address"] != "/", after["address"].partition("=")[2]
        if step in MOVES:
            expect(where + "the piece", after["piece"], linked or own)
            if linked:
                expect(where + "whether Undo leads to hers", after["canUndo"], linked != own)
            elif after["leftWith"] not in (None, own):
                expect(where + "whether Undo leads to an older piece", after["canUndo"], False)
        elif after["piece"] != before["piece"]:
            if was_link and step == "Undo":
                expect(where + "the piece", after["piece"], own)
            elif was_link and own not in [OPENING, before["piece"], *shelf]:
                shelf.insert(0, own)
            own = after["piece"]
        expect(where + "the shelf", [it["code"] for it in after["shelf"]], shelf)
        expect(where + "the cards", after["cards"], [it["name"] for it in after["shelf"]])


for seed in range(6):
    check_random_walk(seed)
check_link_shelves_hers(LINK, ["/", *MAKE_HERS, "back"])
check_link_shelves_hers("/", [LINK, "back", *MAKE_HERS, "forward"])
check_link_shelves_hers("/", ["Dreamy", LINK, "/", *MAKE_HERS, "back"])
check_own_page_has_hers()
check_warning_stays_true()
check_own_draft_is_not_shelved()
