#!/usr/bin/env python3
"""The same press gives the same toss, with any control and any focus, however late it's heard."""
import itertools
import random

from chromium import check
from plays import FOCUS, busy_dip


# A dip of over 283 ms is high. The page is busy across just one of its ends, so a time that's taken
# from the hearing makes a high dip too short, or a low one too long.
def draw_case(draw, control, focus, is_paused):
    busy_for = draw.randint(100, 500)
    if is_paused or draw.random() < 0.5:
        busy_from = (700 if is_paused else 875) - draw.randint(10, 60)
        return "low", busy_dip, control, focus, 275, busy_from, busy_for, is_paused
    return "high", busy_dip, control, focus, 290, 660 - busy_for, busy_for, is_paused


draw = random.Random(1)
check([
    *[draw_case(draw, control, focus, False)
      for control, focus in itertools.product(["space", "down"], FOCUS)],
    *[draw_case(draw, control, "nothing", False) for control in ["left", "finger"]],
    *[draw_case(draw, control, "nothing", True) for control in ["space", "left"]],
])
