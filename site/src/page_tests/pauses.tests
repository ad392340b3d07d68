// Pausing, and leaving the window.
import test_tabs { wait }
import ../leaving { WindowEvents }
import ../screen { Frames }
import ./frames { ChosenFrames, is_toss_high, next_frame, pass_time, show_frames }
import ./moves { Grip, hold_space, look_away, set_grip }
import ./tabs {
  at_rest, begin_night, bowing_beneath, caption_of, color_at, dipping, dry, scene_of, under_a_toss,
}

with test_tabs

type Interruption = key | button | leaving

// The tab stays showing, and the page hears an event only if it's listening for that one.
shared type FakeWindow { event: Text? = none }

fn FakeWindow.send(edit self, event: Str) { @event = event }

FakeWindow is WindowEvents {
  fn wait_for(edit self, names: List<Text>) -> WindowEvents.wait_for {
    // From a fake, :timed_out means that there's nothing yet.
    if @event.take() is some(event) and names.has(event) { :heard } else { :timed_out }
  }
}

test "P and Escape pause and resume" {
  tab = begin_night()
  tab.press("p")
  expect tab.is_visible("Resume")
  tab.press("escape")
  expect tab.is_visible("Pause")
}

test "a pause holds the water in the air, and the press that ends it isn't a dip" {
  tab = begin_night()
  hold_space(tab, 200ms)
  wait(500ms)
  tab.click("Pause")
  wait(5s)
  tab.key_down("space")
  wait(300ms)
  expect scene_of(tab) == under_a_toss
  tab.key_up("space")
  wait(2s)
  expect scene_of(tab) == at_rest and tab.is_visible("Pause")
}

test "a short pause shows its card, and takes no time from the night" {
  tab = begin_night()

  // This toss starts to land after 68 ticks, which is 1,133 ms.
  hold_space(tab, 110ms)
  wait(800ms)
  tab.press("p")
  wait(500ms)
  expect color_at(tab, 90, 50) == :cream
  tab.press("p")
  wait(100ms)
  expect scene_of(tab) == under_a_toss
}

test "a key that's held right through a pause keeps him bent" {
  tab = begin_night()
  tab.key_down("space")
  wait(150ms)
  tab.press("p")
  wait(1s)
  tab.press("p")
  wait(150ms)
  expect scene_of(tab) == dipping
}

test "after a pause, he's bent just if the player is still pressing" {
  (grip, lets_go) = (each(Grip.space, :arrow, :finger), each(false, true))
  tab = begin_night()
  set_grip(tab, grip, true)
  wait(100ms)
  tab.press("escape")
  if lets_go { set_grip(tab, grip, false) }
  tab.press_in("Resume", "enter")
  wait(150ms)
  expect scene_of(tab) == (if lets_go { under_a_toss } else { dipping })

  if not lets_go { set_grip(tab, grip, false) }
  wait(150ms)
  expect scene_of(tab) == under_a_toss
}

test "a dip that's paused between frames still clears the lanterns" with Frames = ChosenFrames {} {
  tab = begin_night()
  tab.key_down("space")
  wait(15ms)
  tab.press("p")
  tab.press("p")
  wait(275ms)
  tab.key_up("space")
  expect is_toss_high(tab)
}

test "a dip is as long as its two parts, however it's paused" with Frames = ChosenFrames {} {
  interruption = each(Interruption.key, :button, :leaving)
  (before, after) = each((40ms, 246ms), (170ms, 116ms), (170ms, 110ms))
  tab = begin_night()
  tab.key_down("space")
  pass_time(before.ms())
  match interruption {
    :key => tab.press("p")
    :button => tab.click("Pause")
    :leaving => tab.hide()
  }

  for _ in 0..2 { next_frame(300) }
  if interruption == :leaving { tab.show() }
  tab.key_up("space")
  hold_space(tab, after)
  expect is_toss_high(tab) == (before + after > 283ms)
}

test "a night that runs dry just before a pause still ends" with Frames = ChosenFrames {} {
  tab = begin_night()
  tab.key_down("space")
  show_frames(3500)
  expect scene_of(tab) != dry
  wait(500ms)
  tab.press("p")
  tab.press("p")
  expect scene_of(tab) == dry and caption_of(tab).starts_with("He returned 0 bows")
}

test "leaving the tab during a bow pauses, and the next press carries the bow on" {
  tab = begin_night()
  hold_space(tab, 350ms)
  tab.key_down("space")
  wait(600ms)
  tab.hide()
  wait(10s)
  tab.show()
  tab.key_up("space")
  expect tab.is_visible("Resume")
  tab.key_down("down")
  wait(200ms)
  expect scene_of(tab) == bowing_beneath
  tab.key_up("down")
  wait(4s)
  expect scene_of(tab) == at_rest
}

test "a key that's let go in another window doesn't stick, even if the game was paused already" {
  tab = begin_night()
  tab.key_down("space")
  wait(100ms)
  if each(false, true) { tab.press("p") }
  look_away(tab)
  tab.press("p")
  wait(150ms)
  expect scene_of(tab) == under_a_toss
}

test "each way of leaving pauses, and forgets what's held" with WindowEvents = FakeWindow {} {
  tab = begin_night()
  tab.set_frame_rate(4)
  tab.key_down("space")
  wait(100ms)
  WindowEvents.send(each("blur", "visibilitychange", "pagehide"))
  wait(10s)
  expect tab.is_visible("Resume") and scene_of(tab) == dipping
  tab.click("Resume")
  wait(500ms)
  expect scene_of(tab) == under_a_toss
  wait(2s)
  expect scene_of(tab) == at_rest
}
