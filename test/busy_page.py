#!/usr/bin/env python3
"""A press counts for as long as it lasted, though the page is too busy to hear it on time."""
from chromium import check


def begin(browser, focus):
    if focus:
        browser.click(focus)
    browser.begin()


def dip(browser, control, focus=None):
    begin(browser, focus)
    browser.be_busy(400, 500)
    browser.press(control, 300, 500)
    return browser.toss(released_at=500)


def pour_nearly_dry(browser):
    browser.begin()
    browser.be_busy(3230, 500)
    browser.press("space", 100, 3330)
    browser.sleep_until(4500)
    browser.expect_stalls(0)
    return browser.scene()


check([
    *[("low", dip, control) for control in ["space", "down", "left", "finger"]],
    ("low", dip, "space", "Mute"),
    ("The kappa is upright. Drops: 3 in the dish, 0 in the air, 57 on the ground.", pour_nearly_dry),
])
