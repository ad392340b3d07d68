// Whole nights, from the first caption to the tally.
import test_tabs { css, wait }
import ../rules/answer { model_holds }
import ../rules/night { Night }
import ./moves { bow_to_cook, hold_space, nod_to_child, play_again, time_of, wait_for_cook }
import ./tabs {
  account_in, at_rest, begin_night, caption_of, dry, has_saved_a_stamp, let_go_sooner, scene_of,
}

with test_tabs

test "a player who does as the captions say earns applause, and the best night is remembered" {
  set_time_limit(120s)
  tab = begin_night()
  tab.set_frame_rate(5)
  expect caption_of(tab).starts_with("A child needs only a nod.")
  nod_to_child(tab)
  wait_for_cook()
  expect caption_of(tab).starts_with("On the third lamp, press")
  bow_to_cook(tab)
  expect scene_of(tab) == at_rest

  hold_space(tab, 4s)
  expect caption_of(tab) == "He returned 2 bows, for 30 applause. That's your best night yet!"
  tab.reload()
  tab.press("space")
  hold_space(tab, 4s)
  expect caption_of(tab) == "He returned 0 bows, for 0 applause. Your best is 30."

  // Pouring the dish out as the child bows earns a little, but no record.
  play_again(tab)
  wait(2s)
  hold_space(tab, 4s)
  expect caption_of(tab) == "He returned 1 bow, for 10 applause. Your best is 30."
}

test "the space bar can answer every guest without a spill, up to the end of the hardest round" {
  set_time_limit(8m)
  tab = begin_night(:tiny)

  // This night is played alongside the page's, to say when to press.
  var night = Night()
  while night.visit.number < 12 * 8 {
    (is_held, since) = (model_holds(night.visit), night.now)
    while model_holds(night.visit) == is_held { night.step(is_held) }
    time = time_of(night.now - since)
    if is_held { hold_space(tab, time) } else { wait(time) }
    if night.visit.guest() == :mayor and night.visit.stage == :signaling {
      expect caption_of(tab).starts_with("The festival is closing") == (night.visit.number >= 7 * 8)
    }
  }

  expect scene_of(tab) == at_rest

  // Pouring the dish dry also answers the monk, who begins the next round, for his plain worth.
  hold_space(tab, 5s)

  // A round is worth 330, or 790 with the first round's multipliers, and brings one goldfish.
  applause = 790 + (4 * (20 + 30 + 30) + 5 * 250) + 10 * (5 * 330) + 12 * 100 + 40
  expect caption_of(tab).starts_with("He returned 109 bows, for {applause} applause.")
  expect not has_saved_a_stamp(tab)
}

test "the night ends when the dish is dry, and a hasty press doesn't start another" {
  tab = begin_night()
  hold_space(tab, 4s)
  tab.press("space")
  expect scene_of(tab) == dry and tab.is_disabled("Pause")
  wait(1200ms)
  tab.tap(css("canvas"))
  expect scene_of(tab) == at_rest and tab.is_enabled("Pause")
}

test "a key that's still held at the end doesn't skip the tally, and no applause is no record" {
  tab = begin_night()
  tab.set_frame_rate(5)
  tab.key_down("space")
  wait(6s)
  tab.key_repeat("space")
  expect caption_of(tab) == "He returned 0 bows, for 0 applause. Your best is 0."
}

test "a screen reader gets the tally's reasons and advice, and the next night starts afresh" {
  tab = begin_night(:tiny)

  // The second apology is over after 18.1 seconds.
  wait(18500ms)
  expect account_in(tab) == ""
  hold_space(tab, 4s)
  expect account_in(tab) == "Drops lost: Apology 24, Held too long 36. {let_go_sooner}"
  play_again(tab)
  hold_space(tab, 4s)
  expect account_in(tab) == "Drops lost: Held too long 60. {let_go_sooner}"
}
