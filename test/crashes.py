#!/usr/bin/env python3
"""A record that has been saved for a second outlasts a crash of the browser."""
import time

from chromium import check


def pour_dry(browser, at):
    """Returns the tally's caption, from its applause on."""
    browser.change("space", True, at)
    browser.wait_until("document.querySelector('[role=status]').textContent.includes('applause')")
    browser.change("space", False, (time.time() - browser.zero) * 1000)
    browser.expect_stalls(0)
    return browser.caption().split(", for ")[1]


def night_of_10(browser):
    browser.begin()
    return pour_dry(browser, 1500)


def night_of_30(browser):
    browser.begin()
    browser.press("space", 3000, 3100)
    return pour_dry(browser, 5300)


def crash(browser, after):
    time.sleep(after)
    browser.kill()
    browser.launch()
    browser.open()


def finished_night(browser):
    tallies = [night_of_10(browser)]
    time.sleep(8)
    tallies.append(night_of_30(browser))
    crash(browser, after=3)
    tallies.append(night_of_10(browser))
    time.sleep(1.5)
    return tallies + [night_of_30(browser)]


BEST = "That's your best night yet!"

check([
    ([f"10 applause. {BEST}", f"30 applause. {BEST}",
      "10 applause. Your best is 30.", "30 applause. Your best is 30."], finished_night),
])
