// The best night, through reloads, crashes and several tabs.
import test_tabs { BrowserTab, open_blank_tab, wait }
import ../screen { Frames }
import ./frames { ChosenFrames, give_frame, show_frames }
import ./moves {
  begin_try, bow_to_cook, finish, hold_space, look_away, nod_to_child, play_again, wait_for_cook,
}
import ./tabs {
  account_in, at_rest, begin_night, begin_practice, caption_of, color_at, dry, let_go_sooner,
  open_page, record_of, scene_of,
}

with test_tabs

// A crash may take all that's in the area :local.
fn lose_local_storage() {
  tab = open_blank_tab()
  for key in ["best-applause", "tied-applause"] { tab.store(:local, key, none) }
  tab.close()
}

// Only a pleased guest's bubble is gold.
fn is_guest_pleased(tab: BrowserTab) -> Bool { color_at(tab, 44, 128) == :gold }

test "reloading in mid-night keeps the record, paused or not" {
  tab = begin_night(:tiny)
  nod_to_child(tab)
  if each(false, true) { tab.press("p") }
  tab.reload()
  tab.press("space")
  expect finish(tab) == "0 applause. Your best is 10."
}

test "closing in mid-night keeps the applause only if it beats the record" {
  (before, after) = each(("5", "10"), ("500", "500"))
  tab = begin_night(:tiny, record: before)

  // The button is still down, so this applause comes after the latest press.
  wait(3s)
  tab.key_down("space")
  wait(100ms)
  tab.close()
  expect record_of(open_page()) == after
}

test "the title's demonstration sets no record" {
  tab = open_page()
  wait(3500ms)
  tab.reload()
  expect record_of(tab) is none
}

test "applause that's taken back sets no record" with Frames = ChosenFrames {} {
  tab = begin_night()
  show_frames(3000)

  // The frame makes a nod of this press, which turns out to have been too brief for one.
  tab.key_down("space")
  give_frame(ahead: 300)
  wait(20ms)
  expect is_guest_pleased(tab)
  if each(true, false) { tab.key_up("space") }
  tab.reload()
  expect record_of(tab) == "0"
}

test "a night that saved along the way is still the best, and the next only ties it" {
  set_time_limit(120s)
  tab = begin_night(:tiny, record: "10")
  tab.set_storage_full(each(false, true))
  for verdict in ["That's your best night yet!", "Your best is 30."] {
    nod_to_child(tab)
    wait_for_cook()
    bow_to_cook(tab)
    look_away(tab)
    expect finish(tab) == "30 applause. {verdict}"
    play_again(tab)
  }
}

test "a higher record from another tab stays, even if this one never heard of it" {
  tab = begin_night(:tiny)
  nod_to_child(tab)
  tab.store(:local, "best-applause", "500", is_heard: each(true, false))
  wait_for_cook()
  bow_to_cook(tab)
  expect finish(tab) == "30 applause. Your best is 500." and record_of(tab) == "500"
}

test "of two tabs' nights that tie, neither is the best unless it goes on to earn more" {
  set_time_limit(120s)
  first = begin_night(:tiny)
  nod_to_child(first)
  look_away(first)
  second = begin_night(:tiny)
  nod_to_child(second)
  look_away(second)

  if each(false, true) {
    first.press("p")
    wait_for_cook()
    bow_to_cook(first)
    expect finish(first) == "30 applause. That's your best night yet!"
    expect finish(second) == "10 applause. Your best is 30."
  } else {
    expect finish(first) == "10 applause. Your best is 10."
    expect finish(second) == "10 applause. Your best is 10."
  }
}

test "a tie counts even if this tab never heard of it" {
  tab = begin_night(:tiny)
  nod_to_child(tab)
  look_away(tab)
  tab.store(:local, "tied-applause", "10", is_heard: false)
  expect finish(tab) == "10 applause. Your best is 10."
}

test "a crash never lowers the record, however it was saved and whichever release set it" {
  set_time_limit(120s)
  (before, best) = each((none, 10), (some("5"), 10), (some("500"), 500))
  tab = begin_night(:tiny, record: before)
  nod_to_child(tab)
  match each("ending", "looking away", "reloading") {
    "ending" => _ = finish(tab)
    "looking away" => look_away(tab)
    else => tab.reload()
  }

  tab.close()
  lose_local_storage()
  reopened = begin_night(:tiny)
  nod_to_child(reopened)
  expect finish(reopened) == "10 applause. Your best is {best}."
}

test "practice leaves the record alone, and nothing of it is carried into a night" {
  set_time_limit(120s)
  tab = begin_practice("the mayor, round 1", record: "10")
  begin_try(tab, [60, 18, 12, 138])
  look_away(tab)
  expect tab.is_visible("Resume") and record_of(tab) == "10"
  tab.press("p")
  hold_space(tab, 5s)
  expect scene_of(tab) == dry and record_of(tab) == "10"

  tab.click("Title")
  tab.press("space")
  expect caption_of(tab).starts_with("A child needs only a nod.") and scene_of(tab) == at_rest
  expect finish(tab) == "0 applause. Your best is 10." and record_of(tab) == "10"
  expect account_in(tab) == "Drops lost: Held too long 60. {let_go_sooner}"
}

test "a record that has been overwritten with a word comes back from its backup" {
  tab = begin_night(:tiny)
  nod_to_child(tab)
  expect finish(tab) == "10 applause. That's your best night yet!"
  tab.store(:local, "best-applause", "cucumber")
  tab.reload()
  tab.press("space")
  nod_to_child(tab)
  expect finish(tab) == "10 applause. Your best is 10."
}
