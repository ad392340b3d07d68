#!/usr/bin/env python3
"""A record that has been saved for a second outlasts a crash of the browser."""
import time

from chromium import check
from plays import BEST, night_of_10, night_of_30


def finished_night(browser):
    tallies = [night_of_10(browser)]
    time.sleep(8)
    tallies.append(night_of_30(browser))
    browser.crash(after=3)
    tallies.append(night_of_10(browser))
    time.sleep(1.5)
    return tallies + [night_of_30(browser)]


check([
    ([f"10 applause. {BEST}", f"30 applause. {BEST}",
      "10 applause. Your best is 30.", "30 applause. Your best is 30."], finished_night),
])
