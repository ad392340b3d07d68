#!/usr/bin/env python3
"""However a night is left, its record outlasts a crash that comes a second later."""
from chromium import check

WAYS_OUT = {
    "another window": lambda browser: browser.evaluate("dispatchEvent(new Event('blur'))"),
    "another tab": lambda browser: browser.new_tab(),
    "reloading": lambda browser: browser.open(),
    "another site": lambda browser: browser.call("Page.navigate", url="about:blank"),
    "closing": lambda browser: browser.call("Target.closeTarget", targetId=browser.tab),
}


def leave_after_a_nod(browser, way_out):
    browser.begin()
    browser.press("space", 3000, 3100)
    browser.sleep_until(3300)
    browser.expect_stalls(0)
    WAYS_OUT[way_out](browser)
    browser.crash(after=1)
    browser.begin()
    return browser.pour_dry(100)


check([("0 applause. Your best is 10.", leave_after_a_nod, way_out) for way_out in WAYS_OUT])
