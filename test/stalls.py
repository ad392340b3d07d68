#!/usr/bin/env python3
"""The game waits for a frozen page, whatever is pressed meanwhile."""
import pathlib

from chromium import check
from plays import AT_REST

LAMP_PLACES = pathlib.Path(__file__).parent.parent / "site/src/art/lamp_places.json"

# Notes how many of the guest's lamps are red in each picture.
LAMP_WATCHER = """{
  seen.lamps = [];
  const put = CanvasRenderingContext2D.prototype.putImageData;
  CanvasRenderingContext2D.prototype.putImageData = function (image, ...rest) {
    const is_red = ([x, y]) => {
      const at = 4 * (y * image.width + (image.width >> 1) + x);
      return image.data.slice(at, at + 3).join() == "226,68,62";
    };
    const lit = %s.filter(is_red).length;
    if (lit > (seen.lamps.at(-1) ?? 0)) seen.lamps.push(lit);
    put.call(this, image, ...rest);
  };
}""" % LAMP_PLACES.read_text()


def tap_at_the_cook(browser, control):
    browser.click("Practice")
    browser.click("the cook, round 7")
    browser.evaluate(LAMP_WATCHER)
    browser.begin()
    browser.be_busy(1200, 2200)
    for at in [1500, 2000, 2500, 3000]:
        browser.press(control, at, at + 80)
    browser.sleep_until(3700)
    scene = browser.scene()
    browser.sleep_until(5000)
    browser.expect_stalls(1)
    return scene, browser.evaluate("seen.lamps")


# The page is frozen from 600 ms to 2,600.
def press(browser, control, down, up):
    browser.begin()
    browser.be_busy(600, 2000)
    browser.press(control, down, up)
    return browser.toss(released_at=max(up, 2600), stalls=1)


check([
    *[((AT_REST, [1, 2, 3]), tap_at_the_cook, control) for control in ["left", "finger", "space"]],
    (AT_REST, press, "space", 800, 1000),
    (AT_REST, press, "finger", 800, 1800),
    ("low", press, "finger", 2100, 2800),
    ("high", press, "left", 310, 620),
])
