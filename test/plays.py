"""What several scripts play in a browser, and what they expect of it."""

AT_REST = "The kappa is upright. Drops: 60 in the dish, 0 in the air, 0 on the ground."
BEST = "That's your best night yet!"

FOCUS = {
    "nothing": lambda browser: None,
    "a button": lambda browser: browser.click("Mute"),
    "a button that has gone": lambda browser: (browser.click("Practice"), browser.click("Title")),
}


def busy_dip(browser, control, focus, length, busy_from, busy_for, is_paused=False):
    """Dips from 600 ms into a night, and returns the toss. A pause adds nothing to `length`."""
    FOCUS[focus](browser)
    browser.begin()
    browser.be_busy(busy_from, busy_for)
    browser.change(control, True, 600)
    released_at = 600 + length
    if is_paused:
        browser.press("p", 700, 720)
        browser.press("p", 1500, 1520)
        released_at += 800
    browser.change(control, False, released_at)
    return browser.toss(released_at)


def night_of_10(browser):
    browser.begin()
    return browser.pour_dry(1500)


def night_of_30(browser):
    browser.begin()
    browser.press("space", 3000, 3100)
    return browser.pour_dry(5300)
