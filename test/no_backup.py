#!/usr/bin/env python3
"""The record is still kept in a browser that refuses to open IndexedDB."""
from chromium import check
from plays import BEST, night_of_10, night_of_30

REFUSAL = """
IDBFactory.prototype.open = () => { throw new DOMException("Refused", "SecurityError"); };
"""


def two_nights(browser):
    browser.call("Page.addScriptToEvaluateOnNewDocument", source=REFUSAL)
    browser.open()
    first = night_of_30(browser)
    browser.open()
    return first, night_of_10(browser)


check([((f"30 applause. {BEST}", "10 applause. Your best is 30."), two_nights)])
