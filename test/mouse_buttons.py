#!/usr/bin/env python3
"""Only the left mouse button counts, whatever the others are doing."""
from chromium import CAPTION, PICTURE, check
from plays import AT_REST


def hold(browser, *presses):
    browser.begin()
    changes = [(at, button, at == down) for button, down, up in presses for at in (down, up)]
    for at, button, is_down in sorted(changes):
        browser.change(button, is_down, at)
    return browser.toss(released_at=presses[0][2])


def drag_off(browser, first_point):
    browser.begin()
    browser.change("right", True, 200, first_point)
    browser.change("left", True, 300)
    browser.change("left", False, 590, CAPTION)
    browser.change("right", False, 1300, CAPTION)
    return browser.toss(released_at=590)


# Each way in which another button can overlap a dip, which is just long enough to be high.
OVERLAPS = [(200, 400), (200, 1300), (400, 500), (400, 1300)]

check([
    *[("high", hold, ("left", 300, 590), (other, *overlap))
      for other, overlap in zip(["right", "middle"] * 2, OVERLAPS)],
    ("high", drag_off, PICTURE),
    ("high", drag_off, CAPTION),
    ("low", hold, ("left", 300, 500), ("right", 400, 1300)),
    ("low", hold, ("left", 300, 500), ("right", 200, 1300)),
    (AT_REST, hold, ("right", 300, 500)),
])
