#!/usr/bin/env python3
"""With the processor slowed six times, every 290 ms of Space is a high toss, and no 275 ms is."""
import pathlib
import sys

sys.path.insert(0, str(pathlib.Path(__file__).parent.parent / "test"))
from chromium import check


def dip(browser, length):
    browser.call("Emulation.setDeviceMetricsOverride",
                 width=1280, height=800, deviceScaleFactor=1, mobile=False)
    browser.call("Emulation.setCPUThrottlingRate", rate=6)
    browser.open()
    browser.begin()
    browser.press("space", 600, 600 + length)
    return browser.toss(released_at=600 + length)


check([("high", dip, 290), ("low", dip, 275)] * 10)
