// Counting clean tries, and keeping the stamps that they earn.
import test_tabs { BrowserTab, wait }
import ../screen { Frames }
import ./frames { ChosenFrames, give_frame, pass_time, show_frames }
import ./moves { begin_try, clean_for_cook, finish, nod_to_child, play_try }
import ./tabs {
  begin_practice, caption_of, has_saved_a_stamp, open_page, record_of, says_clean, scene_of,
  stamps_in,
}

with test_tabs

// The third try ends 1.7 seconds after its nod, and this returns after 1.5. But the page has been
// given a frame from beyond that end, so whatever it hears next is late.
fn nod_three_times() -> BrowserTab {
  tab = begin_practice("the child, round 1")
  for rest_time in [2000, 2000, 1500] {
    tab.press("space")
    show_frames(3000)
    tab.key_down("space")
    pass_time(100)
    tab.key_up("space")
    show_frames(rest_time)
  }

  give_frame(ahead: 500)
  pass_time(20)
  expect says_clean(tab, 3) and not has_saved_a_stamp(tab)
  tab
}

test "it takes three clean tries in a row to earn a stamp, and Show me changes nothing" {
  set_time_limit(120s)
  tab = begin_practice("the cook, round 1")
  for in_a_row in [1, 2, 0, 1, 2] {
    play_try(tab, [60, if in_a_row == 0 { 30 } else { 12 }, 12, 42])
    if in_a_row == 0 {
      expect caption_of(tab) == "Practice: He lost 2 drops, so he has none in a row."
    } else {
      expect says_clean(tab, in_a_row)
    }
  }

  tab.click("Show me")
  wait(7s)
  expect tab.is_visible("Show me") and not has_saved_a_stamp(tab)
  play_try(tab, clean_for_cook)
  expect caption_of(tab) == "Practice: A clean try! That's 3 in a row. The stamp is yours!"
  expect has_saved_a_stamp(tab) and record_of(tab) is none
  tab.reload()
  expect stamps_in(tab) == ["the cook, round 1"]
}

test "picking again or leaving practice starts the count again" {
  set_time_limit(120s)
  tab = begin_practice("the cook, round 1")
  for way_out in ["Pick", "Title", "Pick"] {
    play_try(tab, clean_for_cook)
    expect says_clean(tab, 1)
    if way_out == "Title" { begin_try(tab, [60, 12]) }
    tab.click(way_out)
    if way_out == "Title" { tab.click("Practice") }
    tab.click("the cook, round 1")
  }
}

test "a clean try that's taken back counts for nothing" with Frames = ChosenFrames {} {
  set_time_limit(120s)
  tab = nod_three_times()
  tab.key_down("space")
  expect scene_of(tab).starts_with("The kappa is dipping.") and tab.is_enabled("Pause")

  // The try goes on, and counts once, for whatever it turns out to be.
  match each("abandoned", "spoiled", "clean") {
    "abandoned" => tab.reload()
    "spoiled" => {
      show_frames(1000)
      tab.key_up("space")
      show_frames(2000)
      expect caption_of(tab).ends_with("so he has none in a row.")
    }
    else => {
      tab.key_up("space")
      show_frames(3000)
      expect caption_of(tab) == "Practice: A clean try! That's 3 in a row. The stamp is yours!"
      return
    }
  }

  expect stamps_in(tab).is_empty()
}

test "a stamp is kept however soon he moves on, and so is an unheard tab's"
    with Frames = ChosenFrames {} {
  set_time_limit(120s)
  tab = nod_three_times()
  tab.store(:unsent, "stamps", `[{"guest":"monk","round":5}]`, is_heard: false)
  wait(480ms)
  match each("reload", "space", "Title", "Pick", "Show me") {
    "reload" => {}
    "space" => tab.press("space")
    button => tab.click(button)
  }

  tab.reload()
  expect stamps_in(tab) == ["the child, round 1", "the monk, round 5"]
}

test "two tabs each earn a stamp, and both keep both" {
  set_time_limit(120s)
  (first, second) = (begin_practice("the child, round 1"), begin_practice("the fox, round 3"))
  for _ in 0..3 { play_try(first, [85, 6]) }
  for _ in 0..3 { play_try(second, [45, 12, 12, 44]) }
  for tab in [first, second] {
    expect stamps_in(tab) == ["the child, round 1", "the fox, round 3"]
    tab.reload()
    expect stamps_in(tab) == ["the child, round 1", "the fox, round 3"]
  }
}

test "the record and the stamps from an earlier release stay" {
  tab = open_page(:tiny, record: "500")
  tab.store(:unsent, "stamps", `[{"guest":"cook","round":1},{"guest":"monk","round":5}]`)
  tab.reload()
  tab.press("space")
  nod_to_child(tab)
  expect finish(tab) == "10 applause. Your best is 500."
  expect stamps_in(tab) == ["the cook, round 1", "the monk, round 5"]
}

test "the count goes on past three, and an unclean try after that takes no stamp away" {
  set_time_limit(120s)
  tab = begin_practice("the child, round 1")
  for _ in 0..4 { play_try(tab, [85, 6]) }
  expect caption_of(tab) == "Practice: A clean try! That's 4 in a row. The stamp is yours!"
  tab.press("space")
  wait(11s)
  expect caption_of(tab) == "Practice: He lost 12 drops, so he has none in a row."
  expect stamps_in(tab) == ["the child, round 1"]
}
