// The keys, the mouse and fingers, and how a press is timed.
import test_tabs { css, wait }
import ../screen { Frames }
import ./frames { ChosenFrames, is_toss_high }
import ./moves { Grip, hold_space, set_grip }
import ./tabs { at_rest, begin_night, bowing_beneath, dipping, open_page, scene_of, under_a_toss }

with test_tabs

test "the title shows how it's done, and the press that begins the night doesn't bend him" {
  tab = open_page()

  // The cook bows from tick 176 to tick 190.
  wait(3100ms)
  expect scene_of(tab) == bowing_beneath and tab.is_disabled("Pause")
  hold_space(tab, 600ms)
  wait(100ms)
  expect scene_of(tab) == at_rest and tab.is_enabled("Pause")
}

test "a dip of the space bar tosses the water, however often the key repeats" {
  tab = begin_night()
  tab.key_down("space")
  wait(200ms)
  tab.key_repeat("space")
  expect scene_of(tab) == dipping
  tab.key_up("space")
  wait(500ms)
  expect scene_of(tab) == under_a_toss
  wait(2s)
  expect scene_of(tab) == at_rest
}

test "a mouse that's let go outside the picture still tosses" {
  tab = begin_night()
  tab.point_at(css("canvas"), 300.0, 300.0)
  tab.pointer_down()
  wait(200ms)
  tab.point_at(css("footer"), 20.0, 20.0)
  tab.pointer_up()
  wait(500ms)
  expect scene_of(tab) == under_a_toss
}

test "he stays bent while any finger is down, and rises if the touch is interrupted" {
  tab = begin_night()
  tab.finger_down(css("canvas"), 100.0, 100.0)
  tab.finger_down(css("canvas"), 200.0, 100.0, finger: 2)
  tab.finger_up()
  wait(150ms)
  expect scene_of(tab) == dipping
  tab.cancel_touch()
  wait(500ms)
  expect scene_of(tab) == under_a_toss
}

test "a dip goes by the times of its key or finger, and not by frames"
    with Frames = ChosenFrames {} {
  (grip, length) = (each(Grip.space, :finger), each(280ms, 286ms))
  tab = begin_night()
  wait(50ms)
  set_grip(tab, grip, true)
  wait(length)
  set_grip(tab, grip, false)
  expect scene_of(tab).contains(" 60 in the air")
  expect is_toss_high(tab) == (length > 283ms)
}

test "muting is remembered, and Space still bends him after a click on Mute" {
  tab = begin_night()
  tab.click("Mute")
  hold_space(tab, 200ms)
  wait(500ms)
  expect scene_of(tab) == under_a_toss
  tab.reload()
  expect tab.is_visible("Unmute")
  tab.press("m")
  expect tab.is_visible("Mute")
}
