#!/usr/bin/env python3
"""A press counts for as long as it lasted, though the page is too busy to hear it on time."""
from chromium import check
from plays import busy_dip


# The page is busy from halfway through this dip until well after it.
def dip_of_200_ms(control, focus):
    return "low", busy_dip, control, focus, 200, 700, 500


def pour_nearly_dry(browser):
    browser.begin()
    browser.be_busy(3230, 500)
    browser.press("space", 100, 3330)
    browser.sleep_until(4500)
    browser.expect_stalls(0)
    return browser.scene()


check([
    *[dip_of_200_ms(control, "nothing") for control in ["space", "down", "left", "finger"]],
    dip_of_200_ms("space", "a button"),
    ("The kappa is upright. Drops: 3 in the dish, 0 in the air, 57 on the ground.", pour_nearly_dry),
])
