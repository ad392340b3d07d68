#!/usr/bin/env python3
"""The child's three lamps and her bow each start a note, unless the game is muted."""
from chromium import check

# Notes the wave of each tone that's started.
NOTE_WATCHER = """{
  seen.notes = [];
  const start = OscillatorNode.prototype.start;
  OscillatorNode.prototype.start = function (...parts) {
    seen.notes.push(this.type);
    start.apply(this, parts);
  };
}"""


def listen_to_the_child(browser, is_muted):
    browser.evaluate(NOTE_WATCHER)
    if is_muted:
        browser.start_clock()
        browser.press("m", 0, 10)
    browser.begin()
    browser.sleep_until(3000)
    browser.expect_stalls(0)
    return browser.evaluate("seen.notes")


CLAPPER, DRUM = "square", "sine"

check([
    ([CLAPPER, CLAPPER, CLAPPER, DRUM], listen_to_the_child, False),
    ([], listen_to_the_child, True),
])
