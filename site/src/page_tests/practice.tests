// Picking a lesson, trying it, and Show me.
import test_tabs { css, wait }
import ./moves { hold_space, look_away, play_try }
import ./tabs {
  account_in, at_rest, begin_night, begin_practice, bowing_beneath, caption_of, color_at, dry,
  open_page, scene_of,
}

with test_tabs

test "the tally offers practice, even in its first moment" {
  tab = begin_night(:tiny)
  hold_space(tab, each(4s, 6s))
  tab.tap("Practice")
  wait(2s)
  tab.tap("the mayor, round 7")
  expect caption_of(tab) == "Practice: Press to try the mayor in round 7."
    and scene_of(tab) == at_rest
}

test "the keyboard alone can pick, pick again and go back to the title" {
  tab = open_page(:tiny)
  tab.press("tab")
  expect tab.is_focused("Practice")
  for key in ["enter", "down", "down", "down", "down", "right", "right", each("enter", "space")] {
    tab.press(key)
  }

  expect caption_of(tab) == "Practice: Press to try the fox in round 3."
  tab.press("space")
  expect caption_of(tab)
    == "Practice: Bows get longer as the night goes on. Toss before the fox bows."
  tab.press_in("Pick", "enter")
  expect tab.is_focused("the fox, round 3")
  for key in ["tab", "enter", "space"] { tab.press(key) }
  expect caption_of(tab).starts_with("A child needs only a nod.") and not tab.is_visible("Practice")
}

test "a try's verdict stays until a fresh press, which begins the next and doesn't bend him" {
  set_time_limit(120s)
  tab = begin_practice("the mayor, round 1")
  expect caption_of(tab) == "Practice: Press to try the mayor in round 1."
  play_try(tab, [60, 17, 12, 138])
  wait(5s)
  expect caption_of(tab) == "Practice: He lost 60 drops, so he has none in a row."
  expect account_in(tab)
    == "Drops lost: Tossed low 60. Dip a little longer, so that the toss reaches the arrows."
  play_try(tab, [60, 18, 12, 138])
  expect caption_of(tab).starts_with("Practice: A clean try!") and account_in(tab) == ""
  hold_space(tab, 1s)
  expect scene_of(tab) == at_rest and caption_of(tab).starts_with("Practice: The mayor!")
}

test "a press isn't fresh while the one that poured the try dry is still down" {
  tab = begin_practice("the cook, round 1")
  tab.press("space")
  tab.key_down("space")
  wait(each(4100ms, 6s))
  tab.key_repeat("space")
  tab.press("down")
  tab.key_up("space")
  expect scene_of(tab) == dry
  tab.tap(css("canvas"))
  expect scene_of(tab) == at_rest and tab.is_enabled("Pause")
}

test "practice gives the child her own advice" {
  tab = begin_practice("the child, round {each(3, 4)}")
  tab.press("space")
  wait(2s)
  expect caption_of(tab) == "Practice: The child still needs only a nod, but she won't wait long."
}

test "Show me plays a clean try, whatever is pressed, and can be paused" {
  set_time_limit(120s)
  tab = begin_practice("the mayor, round 7")
  tab.resize(400, 500)
  tab.click("Show me")
  hold_space(tab, 1500ms)
  expect scene_of(tab) == at_rest and color_at(tab, 25, 90) == :indigo
  expect caption_of(tab).starts_with("Practice: Watch") and not tab.is_visible("Show me")

  // He bows from 2.7 seconds until 5.3.
  wait(2s)
  tab.press("space")
  look_away(tab)
  wait(3s)
  expect tab.is_visible("Resume")
  if each(true, false) { tab.press("space") } else { tab.click("Resume") }
  wait(1s)
  expect scene_of(tab) == bowing_beneath and color_at(tab, 25, 90) == :gold
  always(() => scene_of(tab).ends_with(" 0 on the ground."), () => wait(3s))
  expect caption_of(tab) == "Practice: Press to try the mayor in round 7."
    and tab.is_visible("Show me")
}

test "the keys move about the stamp card, and stop at its edges" {
  tab = open_page(:tiny)
  tab.click("Practice")
  for (key, square) in [
    ("up", "the child, round 1"),
    ("left", "the child, round 1"),
    ("end", "the child, round 7"),
    ("right", "the child, round 7"),
    ("down", "the cook, round 7"),
    ("home", "the cook, round 1"),
    ("ctrl+end", "the mayor, round 7"),
    ("down", "the mayor, round 7"),
    ("right", "the mayor, round 7"),
  ] {
    tab.press(key)
    expect tab.is_focused(square)
  }
}

test "in a try, the fox's caption says nothing of applause" {
  tab = begin_practice("the fox, round 1")
  tab.press("space")
  expect caption_of(tab) == "Practice: The fox counts quickly. Dip, let go, bow, catch."
}
