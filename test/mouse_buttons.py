#!/usr/bin/env python3
"""Only the left mouse button counts, whatever the others are doing."""
from chromium import check

AT_REST = "The kappa is upright. Drops: 60 in the dish, 0 in the air, 0 on the ground."


def hold(browser, *presses):
    browser.begin()
    changes = [(at, button, at == down) for button, down, up in presses for at in (down, up)]
    for at, button, is_down in sorted(changes):
        browser.change(button, is_down, at)
    return browser.toss(released_at=presses[0][2])


check([
    ("low", hold, ("left", 300, 500), ("right", 400, 1300)),
    ("low", hold, ("left", 300, 500), ("right", 200, 1300)),
    (AT_REST, hold, ("right", 300, 500)),
])
