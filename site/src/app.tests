import test_tabs { BrowserTab, css, open_blank_tab, wait }
import ./page_tests/frames {
  ChosenFrames, Move, Stall, freeze, give_frame, is_toss_high, next_frame, pass_time, show_frames,
}
import ./page_tests/moves {
  Grip, begin_try, bow_to_cook, clean_for_cook, finish, hold_space, look_away, nod_to_child,
  play_again, play_try, set_grip, time_of, wait_for_cook,
}
import ./page_tests/tabs {
  account_in, at_rest, begin_night, begin_practice, bowing_beneath, caption_of, color_at, dipping,
  dry, has_saved_a_stamp, let_go_sooner, open_page, record_of, says_clean, scene_of, stamps_in,
  under_a_toss,
}
import ./art/drops { flight_position }
import ./art/picture { Color, pixel }
import ./rules/answer { model_holds }
import ./rules/night { Night }
import ./rules/playing { hold, rest }

with test_tabs

test "a wider window shows more of the festival" {
  tab = open_page()
  tab.resize(1800, 500)
  wait(100ms)
  expect tab.attribute(css("canvas"), "width") == "640"
  tab.resize(390, 800)
  wait(100ms)
  expect tab.attribute(css("canvas"), "width") == "216"
  expect not tab.overflows_horizontally(css("html"))
}

test "the title shows how it's done, and the press that begins the night doesn't bend him" {
  tab = open_page()

  // The cook bows from tick 176 to tick 190.
  wait(3100ms)
  expect scene_of(tab) == bowing_beneath and tab.is_disabled("Pause")
  hold_space(tab, 600ms)
  wait(100ms)
  expect scene_of(tab) == at_rest and tab.is_enabled("Pause")
}

test "a dip of the space bar tosses the water, however often the key repeats" {
  tab = begin_night()
  tab.key_down("space")
  wait(200ms)
  tab.key_repeat("space")
  expect scene_of(tab) == dipping
  tab.key_up("space")
  wait(500ms)
  expect scene_of(tab) == under_a_toss
  wait(2s)
  expect scene_of(tab) == at_rest
}

test "a mouse that's let go outside the picture still tosses" {
  tab = begin_night()
  tab.point_at(css("canvas"), 300.0, 300.0)
  tab.pointer_down()
  wait(200ms)
  tab.point_at(css("footer"), 20.0, 20.0)
  tab.pointer_up()
  wait(500ms)
  expect scene_of(tab) == under_a_toss
}

test "he stays bent while any finger is down, and rises if the touch is interrupted" {
  tab = begin_night()
  tab.finger_down(css("canvas"), 100.0, 100.0)
  tab.finger_down(css("canvas"), 200.0, 100.0, finger: 2)
  tab.finger_up()
  wait(150ms)
  expect scene_of(tab) == dipping
  tab.cancel_touch()
  wait(500ms)
  expect scene_of(tab) == under_a_toss
}

test "a pause holds the water in the air, and the press that ends it isn't a dip" {
  tab = begin_night()
  hold_space(tab, 200ms)
  wait(500ms)
  tab.click("Pause")
  wait(5s)
  tab.key_down("space")
  wait(300ms)
  expect scene_of(tab) == under_a_toss
  tab.key_up("space")
  wait(2s)
  expect scene_of(tab) == at_rest and tab.is_visible("Pause")
}

test "P and Escape pause and resume" {
  tab = begin_night()
  tab.press("p")
  expect tab.is_visible("Resume")
  tab.press("escape")
  expect tab.is_visible("Pause")
}

test "leaving the tab during a bow pauses, and the next press carries the bow on" {
  tab = begin_night()
  hold_space(tab, 350ms)
  tab.key_down("space")
  wait(600ms)
  tab.hide()
  wait(10s)
  tab.show()
  tab.key_up("space")
  expect tab.is_visible("Resume")
  tab.key_down("down")
  wait(200ms)
  expect scene_of(tab) == bowing_beneath
  tab.key_up("down")
  wait(4s)
  expect scene_of(tab) == at_rest
}

test "the night ends when the dish is dry, and a hasty press doesn't start another" {
  tab = begin_night()
  hold_space(tab, 4s)
  tab.press("space")
  expect scene_of(tab) == dry and tab.is_disabled("Pause")
  wait(1200ms)
  tab.tap(css("canvas"))
  expect scene_of(tab) == at_rest and tab.is_enabled("Pause")
}

test "a player who does as the captions say earns applause, and the best night is remembered" {
  set_time_limit(120s)
  tab = begin_night()
  tab.set_frame_rate(5)
  expect caption_of(tab).starts_with("A child needs only a nod.")
  nod_to_child(tab)
  wait_for_cook()
  expect caption_of(tab).starts_with("On the third lamp, press")
  bow_to_cook(tab)
  expect scene_of(tab) == at_rest

  hold_space(tab, 4s)
  expect caption_of(tab) == "He returned 2 bows, for 30 applause. That's your best night yet!"
  tab.reload()
  tab.press("space")
  hold_space(tab, 4s)
  expect caption_of(tab) == "He returned 0 bows, for 0 applause. Your best is 30."

  // Pouring the dish out as the child bows earns a little, but no record.
  play_again(tab)
  wait(2s)
  hold_space(tab, 4s)
  expect caption_of(tab) == "He returned 1 bow, for 10 applause. Your best is 30."
}

test "the space bar can answer every guest without a spill, up to the end of the hardest round" {
  set_time_limit(8m)
  tab = begin_night(:tiny)

  // This night is played alongside the page's, to say when to press.
  var night = Night()
  while night.visit.number < 12 * 8 {
    (is_held, since) = (model_holds(night.visit), night.now)
    while model_holds(night.visit) == is_held { night.step(is_held) }
    time = time_of(night.now - since)
    if is_held { hold_space(tab, time) } else { wait(time) }
    if night.visit.guest() == :mayor and night.visit.stage == :signaling {
      expect caption_of(tab).starts_with("The festival is closing") == (night.visit.number >= 7 * 8)
    }
  }

  expect scene_of(tab) == at_rest

  // Pouring the dish dry also answers the monk, who begins the next round, for his plain worth.
  hold_space(tab, 5s)

  // A round is worth 330, or 790 with the first round's multipliers, and brings one goldfish.
  applause = 790 + (4 * (20 + 30 + 30) + 5 * 250) + 10 * (5 * 330) + 12 * 100 + 40
  expect caption_of(tab).starts_with("He returned 109 bows, for {applause} applause.")
  expect not has_saved_a_stamp(tab)
}

test "muting is remembered, and Space still bends him after a click on Mute" {
  tab = begin_night()
  tab.click("Mute")
  hold_space(tab, 200ms)
  wait(500ms)
  expect scene_of(tab) == under_a_toss
  tab.reload()
  expect tab.is_visible("Unmute")
  tab.press("m")
  expect tab.is_visible("Mute")
}

fn dish_deck_and_card(tab: BrowserTab) -> List<Color> {
  [color_at(tab, -54, 171), color_at(tab, -24, 248), color_at(tab, -70, 130)]
}

test "the canvas shows the water leave the dish for the deck, and then the tally" {
  tab = begin_night()
  wait(100ms)
  expect dish_deck_and_card(tab) == [:water, :indigo, :indigo]
  hold_space(tab, 380ms)
  wait(1s)
  expect dish_deck_and_card(tab) == [:cream, :indigo, :indigo]
  hold_space(tab, 4s)
  expect dish_deck_and_card(tab)[1..] == [:water, :gold]
}

test "on the canvas, a drop's glint changes with each burst while it's in the air" {
  tab = begin_night()
  hold_space(tab, 350ms)
  var night = Night()
  hold(edit night, 22)
  rest(edit night, 1)

  // The first three shells burst 0.7, 1.7 and 2.8 seconds after the page opens.
  for (pause, color) in [(500, Color.gold), (1000, Color.pink), (1000, Color.green)] {
    wait(Duration.from_ms(pause))
    rest(edit night, pause * 60 / 1000)

    // Nothing is drawn over the last drop, and its glint is in its middle.
    (x, y) = flight_position(night.water.tossed[59], night.now)
    expect color_at(tab, pixel(x), pixel(y)) == color
  }
}

test "pressing things at random breaks nothing" {
  set_time_limit(120s)
  tab = begin_night()
  tab.set_frame_rate(2)
  tab.run_random_steps(30)
}

test "a short pause shows its card, and takes no time from the night" {
  tab = begin_night()

  // This toss starts to land after 68 ticks, which is 1,133 ms.
  hold_space(tab, 110ms)
  wait(800ms)
  tab.press("p")
  wait(500ms)
  expect color_at(tab, 90, 50) == :cream
  tab.press("p")
  wait(100ms)
  expect scene_of(tab) == under_a_toss
}

test "a key that's still held at the end doesn't skip the tally, and no applause is no record" {
  tab = begin_night()
  tab.set_frame_rate(5)
  tab.key_down("space")
  wait(6s)
  tab.key_repeat("space")
  expect caption_of(tab) == "He returned 0 bows, for 0 applause. Your best is 0."
}

fn is_painted(tab: BrowserTab) -> Bool {
  box = tab.bounding_box(css("canvas"))
  tab.color_at(css("canvas"), box.width / 2.0, box.height / 2.0).a == 255
}

test "the picture doesn't go blank when the window is made narrower" {
  tab = begin_night()
  wait(100ms)
  expect is_painted(tab)
  always(
    () => is_painted(tab),
    () => {
      tab.resize(1000, 800)
      wait(100ms)
    },
  )
}

test "no frame is blank on any screen, as the window grows, shrinks or turns" {
  set_time_limit(120s)
  tab = open_page()
  tab.set_frame_rate(2)
  wait(1s)
  expect is_painted(tab)
  always(
    () => is_painted(tab),
    () => {
      try_window_sizes(tab)
      for key in ["space", "p"] {
        tab.press(key)
        try_window_sizes(tab)
      }

      tab.press("p")
      hold_space(tab, 4s)
      try_window_sizes(tab)
    },
  )

  expect scene_of(tab) == dry
}

fn try_window_sizes(tab: BrowserTab) {
  for (across, down) in [(320, 320), (390, 800), (800, 390), (2000, 500), (1280, 800)] {
    tab.resize(across, down)
    wait(500ms)
  }
}

test "a key that's held right through a pause keeps him bent" {
  tab = begin_night()
  tab.key_down("space")
  wait(150ms)
  tab.press("p")
  wait(1s)
  tab.press("p")
  wait(150ms)
  expect scene_of(tab) == dipping
}

test "after a pause, he's bent just if the player is still pressing" {
  (grip, lets_go) = (each(Grip.space, :arrow, :finger), each(false, true))
  tab = begin_night()
  set_grip(tab, grip, true)
  wait(100ms)
  tab.press("escape")
  if lets_go { set_grip(tab, grip, false) }
  tab.press_in("Resume", "enter")
  wait(150ms)
  expect scene_of(tab) == (if lets_go { under_a_toss } else { dipping })

  if not lets_go { set_grip(tab, grip, false) }
  wait(150ms)
  expect scene_of(tab) == under_a_toss
}

test "a key that's let go in another window doesn't stick, even if the game was paused already" {
  tab = begin_night()
  tab.key_down("space")
  wait(100ms)
  if each(false, true) { tab.press("p") }
  look_away(tab)
  tab.press("p")
  wait(150ms)
  expect scene_of(tab) == under_a_toss
}

test "a dip goes by the times of its key or finger, and not by frames"
    with Frames = ChosenFrames {} {
  (grip, length) = (each(Grip.space, :finger), each(280ms, 286ms))
  tab = begin_night()
  wait(50ms)
  set_grip(tab, grip, true)
  wait(length)
  set_grip(tab, grip, false)
  expect scene_of(tab).contains(" 60 in the air")
  expect is_toss_high(tab) == (length > 283ms)
}

test "a dip that's paused between frames still clears the lanterns" with Frames = ChosenFrames {} {
  tab = begin_night()
  tab.key_down("space")
  wait(15ms)
  tab.press("p")
  tab.press("p")
  wait(275ms)
  tab.key_up("space")
  expect is_toss_high(tab)
}

type Interruption = key | button | leaving

test "a dip is as long as its two parts, however it's paused" with Frames = ChosenFrames {} {
  interruption = each(Interruption.key, :button, :leaving)
  (before, after) = each((40ms, 246ms), (170ms, 116ms), (170ms, 110ms))
  tab = begin_night()
  tab.key_down("space")
  pass_time(before.ms())
  match interruption {
    :key => tab.press("p")
    :button => tab.click("Pause")
    :leaving => tab.hide()
  }

  for _ in 0..2 { next_frame(300) }
  if interruption == :leaving { tab.show() }
  tab.key_up("space")
  hold_space(tab, after)
  expect is_toss_high(tab) == (before + after > 283ms)
}

test "a night that runs dry just before a pause still ends" with Frames = ChosenFrames {} {
  tab = begin_night()
  tab.key_down("space")
  show_frames(3500)
  expect scene_of(tab) != dry
  wait(500ms)
  tab.press("p")
  tab.press("p")
  expect scene_of(tab) == dry and caption_of(tab).starts_with("He returned 0 bows")
}

// The tab stays showing, and the page hears an event only if it's listening for that one.
shared type FakeWindow { event: Text? = none }

fn FakeWindow.send(edit self, event: Str) { @event = event }

FakeWindow is WindowEvents {
  fn wait_for(edit self, names: List<Text>) -> WindowEvents.wait_for {
    // From a fake, :timed_out means that there's nothing yet.
    if @event.take() is some(event) and names.has(event) { :heard } else { :timed_out }
  }
}

test "each way of leaving pauses, and forgets what's held" with WindowEvents = FakeWindow {} {
  tab = begin_night()
  tab.set_frame_rate(4)
  tab.key_down("space")
  wait(100ms)
  WindowEvents.send(each("blur", "visibilitychange", "pagehide"))
  wait(10s)
  expect tab.is_visible("Resume") and scene_of(tab) == dipping
  tab.click("Resume")
  wait(500ms)
  expect scene_of(tab) == under_a_toss
  wait(2s)
  expect scene_of(tab) == at_rest
}

test "reloading in mid-night keeps the record, paused or not" {
  tab = begin_night(:tiny)
  nod_to_child(tab)
  if each(false, true) { tab.press("p") }
  tab.reload()
  tab.press("space")
  expect finish(tab) == "0 applause. Your best is 10."
}

test "closing in mid-night keeps the applause only if it beats the record" {
  (before, after) = each(("5", "10"), ("500", "500"))
  tab = begin_night(:tiny, record: before)

  // The button is still down, so this applause comes after the latest press.
  wait(3s)
  tab.key_down("space")
  wait(100ms)
  tab.close()
  expect record_of(open_page()) == after
}

test "the title's demonstration sets no record" {
  tab = open_page()
  wait(3500ms)
  tab.reload()
  expect record_of(tab) is none
}

test "a night that saved along the way is still the best, and the next only ties it" {
  set_time_limit(120s)
  tab = begin_night(:tiny, record: "10")
  tab.set_storage_full(each(false, true))
  for verdict in ["That's your best night yet!", "Your best is 30."] {
    nod_to_child(tab)
    wait_for_cook()
    bow_to_cook(tab)
    look_away(tab)
    expect finish(tab) == "30 applause. {verdict}"
    play_again(tab)
  }
}

test "a higher record from another tab stays, even if this one never heard of it" {
  tab = begin_night(:tiny)
  nod_to_child(tab)
  tab.store(:local, "best-applause", "500", is_heard: each(true, false))
  wait_for_cook()
  bow_to_cook(tab)
  expect finish(tab) == "30 applause. Your best is 500." and record_of(tab) == "500"
}

test "of two tabs' nights that tie, neither is the best unless it goes on to earn more" {
  set_time_limit(120s)
  first = begin_night(:tiny)
  nod_to_child(first)
  look_away(first)
  second = begin_night(:tiny)
  nod_to_child(second)
  look_away(second)

  if each(false, true) {
    first.press("p")
    wait_for_cook()
    bow_to_cook(first)
    expect finish(first) == "30 applause. That's your best night yet!"
    expect finish(second) == "10 applause. Your best is 30."
  } else {
    expect finish(first) == "10 applause. Your best is 10."
    expect finish(second) == "10 applause. Your best is 10."
  }
}

test "a tie counts even if this tab never heard of it" {
  tab = begin_night(:tiny)
  nod_to_child(tab)
  look_away(tab)
  tab.store(:local, "tied-applause", "10", is_heard: false)
  expect finish(tab) == "10 applause. Your best is 10."
}

// A crash may take all that's in the area :local.
fn lose_local_storage() {
  tab = open_blank_tab()
  for key in ["best-applause", "tied-applause"] { tab.store(:local, key, none) }
  tab.close()
}

test "a crash never lowers the record, however it was saved and whichever release set it" {
  set_time_limit(120s)
  (before, best) = each((none, 10), (some("5"), 10), (some("500"), 500))
  tab = begin_night(:tiny, record: before)
  nod_to_child(tab)
  match each("ending", "looking away", "reloading") {
    "ending" => _ = finish(tab)
    "looking away" => look_away(tab)
    else => tab.reload()
  }

  tab.close()
  lose_local_storage()
  reopened = begin_night(:tiny)
  nod_to_child(reopened)
  expect finish(reopened) == "10 applause. Your best is {best}."
}

test "applause that's taken back sets no record" with Frames = ChosenFrames {} {
  tab = begin_night()
  show_frames(3000)

  // The frame makes a nod of this press, which turns out to have been too brief for one.
  tab.key_down("space")
  give_frame(ahead: 300)
  wait(20ms)
  expect is_guest_pleased(tab)
  if each(true, false) { tab.key_up("space") }
  tab.reload()
  expect record_of(tab) == "0"
}

// Only a pleased guest's bubble is gold.
fn is_guest_pleased(tab: BrowserTab) -> Bool { color_at(tab, 44, 128) == :gold }

test "a screen reader gets the tally's reasons and advice, and the next night starts afresh" {
  tab = begin_night(:tiny)

  // The second apology is over after 18.1 seconds.
  wait(18500ms)
  expect account_in(tab) == ""
  hold_space(tab, 4s)
  expect account_in(tab) == "Drops lost: Apology 24, Held too long 36. {let_go_sooner}"
  play_again(tab)
  hold_space(tab, 4s)
  expect account_in(tab) == "Drops lost: Held too long 60. {let_go_sooner}"
}

test "a try's verdict stays until a fresh press, which begins the next and doesn't bend him" {
  set_time_limit(120s)
  tab = begin_practice("the mayor, round 1")
  expect caption_of(tab) == "Practice: Press to try the mayor in round 1."
  play_try(tab, [60, 17, 12, 138])
  wait(5s)
  expect caption_of(tab) == "Practice: He lost 60 drops, so he has none in a row."
  expect account_in(tab)
    == "Drops lost: Tossed low 60. Dip a little longer, so that the toss reaches the arrows."
  play_try(tab, [60, 18, 12, 138])
  expect caption_of(tab).starts_with("Practice: A clean try!") and account_in(tab) == ""
  hold_space(tab, 1s)
  expect scene_of(tab) == at_rest and caption_of(tab).starts_with("Practice: The mayor!")
}

test "a press isn't fresh while the one that poured the try dry is still down" {
  tab = begin_practice("the cook, round 1")
  tab.press("space")
  tab.key_down("space")
  wait(each(4100ms, 6s))
  tab.key_repeat("space")
  tab.press("down")
  tab.key_up("space")
  expect scene_of(tab) == dry
  tab.tap(css("canvas"))
  expect scene_of(tab) == at_rest and tab.is_enabled("Pause")
}

test "the keyboard alone can pick, pick again and go back to the title" {
  tab = open_page(:tiny)
  tab.press("tab")
  expect tab.is_focused("Practice")
  for key in ["enter", "down", "down", "down", "down", "right", "right", each("enter", "space")] {
    tab.press(key)
  }

  expect caption_of(tab) == "Practice: Press to try the fox in round 3."
  tab.press("space")
  expect caption_of(tab)
    == "Practice: Bows get longer as the night goes on. Toss before the fox bows."
  tab.press_in("Pick", "enter")
  expect tab.is_focused("the fox, round 3")
  for key in ["tab", "enter", "space"] { tab.press(key) }
  expect caption_of(tab).starts_with("A child needs only a nod.") and not tab.is_visible("Practice")
}

test "practice gives the child her own advice" {
  tab = begin_practice("the child, round {each(3, 4)}")
  tab.press("space")
  wait(2s)
  expect caption_of(tab) == "Practice: The child still needs only a nod, but she won't wait long."
}

test "the tally offers practice, even in its first moment" {
  tab = begin_night(:tiny)
  hold_space(tab, each(4s, 6s))
  tab.tap("Practice")
  wait(2s)
  tab.tap("the mayor, round 7")
  expect caption_of(tab) == "Practice: Press to try the mayor in round 7."
    and scene_of(tab) == at_rest
}

test "practice leaves the record alone, and nothing of it is carried into a night" {
  set_time_limit(120s)
  tab = begin_practice("the mayor, round 1", record: "10")
  begin_try(tab, [60, 18, 12, 138])
  look_away(tab)
  expect tab.is_visible("Resume") and record_of(tab) == "10"
  tab.press("p")
  hold_space(tab, 5s)
  expect scene_of(tab) == dry and record_of(tab) == "10"

  tab.click("Title")
  tab.press("space")
  expect caption_of(tab).starts_with("A child needs only a nod.") and scene_of(tab) == at_rest
  expect finish(tab) == "0 applause. Your best is 10." and record_of(tab) == "10"
  expect account_in(tab) == "Drops lost: Held too long 60. {let_go_sooner}"
}

test "the whole stamp card and every button fit a phone that's held either way" {
  set_time_limit(120s)
  (across, down) = each((320, 568), (390, 800), (568, 320), (800, 360))
  tab = open_page(:tiny)
  tab.resize(across, down)
  tab.click("Practice")
  footer = tab.bounding_box(css("footer"))
  squares = tab.bounding_boxes(css(".stamp-card button"))
  expect squares.size == 56 and squares.all(box => box.y + box.height <= footer.y - 8.0)
  for box in tab.bounding_boxes(css("button")) {
    expect box.width >= 24.0 and box.x >= 0.0 and box.x + box.width <= F64(across)
    expect box.height >= 24.0 and box.y >= 0.0 and box.y + box.height <= F64(down)
  }
}

test "Show me plays a clean try, whatever is pressed, and can be paused" {
  set_time_limit(120s)
  tab = begin_practice("the mayor, round 7")
  tab.resize(400, 500)
  tab.click("Show me")
  hold_space(tab, 1500ms)
  expect scene_of(tab) == at_rest and color_at(tab, 25, 90) == :indigo
  expect caption_of(tab).starts_with("Practice: Watch") and not tab.is_visible("Show me")

  // He bows from 2.7 seconds until 5.3.
  wait(2s)
  tab.press("space")
  look_away(tab)
  wait(3s)
  expect tab.is_visible("Resume")
  if each(true, false) { tab.press("space") } else { tab.click("Resume") }
  wait(1s)
  expect scene_of(tab) == bowing_beneath and color_at(tab, 25, 90) == :gold
  always(() => scene_of(tab).ends_with(" 0 on the ground."), () => wait(3s))
  expect caption_of(tab) == "Practice: Press to try the mayor in round 7."
    and tab.is_visible("Show me")
}

test "it takes three clean tries in a row to earn a stamp, and Show me changes nothing" {
  set_time_limit(120s)
  tab = begin_practice("the cook, round 1")
  for in_a_row in [1, 2, 0, 1, 2] {
    play_try(tab, [60, if in_a_row == 0 { 30 } else { 12 }, 12, 42])
    if in_a_row == 0 {
      expect caption_of(tab) == "Practice: He lost 2 drops, so he has none in a row."
    } else {
      expect says_clean(tab, in_a_row)
    }
  }

  tab.click("Show me")
  wait(7s)
  expect tab.is_visible("Show me") and not has_saved_a_stamp(tab)
  play_try(tab, clean_for_cook)
  expect caption_of(tab) == "Practice: A clean try! That's 3 in a row. The stamp is yours!"
  expect has_saved_a_stamp(tab) and record_of(tab) is none
  tab.reload()
  expect stamps_in(tab) == ["the cook, round 1"]
}

test "two tabs each earn a stamp, and both keep both" {
  set_time_limit(120s)
  (first, second) = (begin_practice("the child, round 1"), begin_practice("the fox, round 3"))
  for _ in 0..3 { play_try(first, [85, 6]) }
  for _ in 0..3 { play_try(second, [45, 12, 12, 44]) }
  for tab in [first, second] {
    expect stamps_in(tab) == ["the child, round 1", "the fox, round 3"]
    tab.reload()
    expect stamps_in(tab) == ["the child, round 1", "the fox, round 3"]
  }
}

test "the record and the stamps from an earlier release stay" {
  tab = open_page(:tiny, record: "500")
  tab.store(:unsent, "stamps", `[{"guest":"cook","round":1},{"guest":"monk","round":5}]`)
  tab.reload()
  tab.press("space")
  nod_to_child(tab)
  expect finish(tab) == "10 applause. Your best is 500."
  expect stamps_in(tab) == ["the cook, round 1", "the monk, round 5"]
}

test "picking again or leaving practice starts the count again" {
  set_time_limit(120s)
  tab = begin_practice("the cook, round 1")
  for way_out in ["Pick", "Title", "Pick"] {
    play_try(tab, clean_for_cook)
    expect says_clean(tab, 1)
    if way_out == "Title" { begin_try(tab, [60, 12]) }
    tab.click(way_out)
    if way_out == "Title" { tab.click("Practice") }
    tab.click("the cook, round 1")
  }
}

// The third try ends 1.7 seconds after its nod, and this returns after 1.5. But the page has been
// given a frame from beyond that end, so whatever it hears next is late.
fn nod_three_times() -> BrowserTab {
  tab = begin_practice("the child, round 1")
  for rest_time in [2000, 2000, 1500] {
    tab.press("space")
    show_frames(3000)
    tab.key_down("space")
    pass_time(100)
    tab.key_up("space")
    show_frames(rest_time)
  }

  give_frame(ahead: 500)
  pass_time(20)
  expect says_clean(tab, 3) and not has_saved_a_stamp(tab)
  tab
}

test "a clean try that's taken back counts for nothing" with Frames = ChosenFrames {} {
  set_time_limit(120s)
  tab = nod_three_times()
  tab.key_down("space")
  expect scene_of(tab).starts_with("The kappa is dipping.") and tab.is_enabled("Pause")

  // The try goes on, and counts once, for whatever it turns out to be.
  match each("abandoned", "spoiled", "clean") {
    "abandoned" => tab.reload()
    "spoiled" => {
      show_frames(1000)
      tab.key_up("space")
      show_frames(2000)
      expect caption_of(tab).ends_with("so he has none in a row.")
    }
    else => {
      tab.key_up("space")
      show_frames(3000)
      expect caption_of(tab) == "Practice: A clean try! That's 3 in a row. The stamp is yours!"
      return
    }
  }

  expect stamps_in(tab).is_empty()
}

test "a stamp is kept however soon he moves on, and so is an unheard tab's"
    with Frames = ChosenFrames {} {
  set_time_limit(120s)
  tab = nod_three_times()
  tab.store(:unsent, "stamps", `[{"guest":"monk","round":5}]`, is_heard: false)
  wait(480ms)
  match each("reload", "space", "Title", "Pick", "Show me") {
    "reload" => {}
    "space" => tab.press("space")
    button => tab.click(button)
  }

  tab.reload()
  expect stamps_in(tab) == ["the child, round 1", "the monk, round 5"]
}

test "on a phone, the picture keeps its size through practice, and has room for its lettering" {
  set_time_limit(120s)
  (across, down) = each((320, 568), (390, 660), (568, 340), (667, 325), (932, 340))
  tab = begin_practice("the cook, round 1")
  tab.resize(across, down)
  ready = tab.bounding_box(css("canvas"))
  expect ready.height >= 270.0 and not tab.overflows_horizontally(css("html"))

  // The cook has the longest caption.
  tab.press("space")
  expect tab.bounding_box(css("canvas")) == ready
}

test "the canvas has the practice sign throughout, and a card only between tries" {
  tab = begin_practice("the cook, round 1")
  tab.resize(400, 500)
  wait(1s)
  expect sign_card_and_tag(tab) == [:green, :red, :indigo]
  tab.press("space")
  tab.key_down("space")
  wait(1s)
  expect sign_card_and_tag(tab) == [:green, :ink, :pink]
  wait(4s)
  expect sign_card_and_tag(tab) == [:green, :red, :cream]
}

fn sign_card_and_tag(tab: BrowserTab) -> List<Color> {
  [color_at(tab, 25, 7), color_at(tab, -98, 40), color_at(tab, 25, 102)]
}

test "pressing things at random in practice breaks nothing" {
  set_time_limit(120s)
  tab = begin_practice("the grandmother, round 7")
  tab.press("space")
  tab.run_random_steps(30)
}

// After a delay, a grip goes down or comes up. With none, P is pressed.
type Fidgets = List<(FidgetDelay, Grip?)> where 1 <= it.size <= 8
type FidgetDelay = Int where 1 <= it <= 900

// It ends with nothing held, and the game not paused.
fn stall_with(fidgets: Fidgets, is_heard_late: Bool) -> Stall {
  var moves = List<(Int, Move)>(), down = Set<Grip>(), time = 0
  for (delay, choice) in fidgets {
    time += delay
    if choice is some(grip) {
      moves.push((time, if down.has(grip) { :up(grip) } else { :down(grip) }))
      if down.has(grip) { down.swap_remove(grip) } else { down.add(grip) }
    } else {
      moves.push((time, :pause))
    }
  }

  for grip in down { moves.push((time, :up(grip))) }
  if moves.count(it => it.1 == :pause) % 2 == 1 { moves.push((time, :pause)) }
  Stall { length: max(time + 50, 710), is_heard_late, moves }
}

fn lamps_lit(tab: BrowserTab) -> Int { [46, 60, 74].count(x => color_at(tab, x, 128) == :red) }

// The cook's lamps in round 7, by the milliseconds played. A tick more or less would change them.
const cooks_lamps = [
  (600, 0), (1200, 0), (1310, 0), (1320, 1), (1845, 1), (1855, 2), (2380, 2), (2390, 3), (2910, 3),
]

type SignalMoment = Int where 0 <= it < 8

test "whatever is pressed in a stall, the signal goes on from just where it was" (
  moment: SignalMoment,
  fidgets: Fidgets,
  is_heard_late: Bool,
) with Frames = ChosenFrames {} {
  set_time_limit(120s)
  tab = begin_practice("the cook, round 7")
  tab.resize(400, 500)
  tab.press("space")
  var played = 0
  for i, (time, lamps) in cooks_lamps[..moment + 2] {
    next_frame(time - played)
    played = time
    if i < moment { continue }
    if i == moment { freeze(tab, stall_with(fidgets, is_heard_late)) }

    expect scene_of(tab) == at_rest and tab.is_enabled("Pause")
    expect lamps_lit(tab) == lamps
  }
}

test "a tap that's heard before a stall can be told from a hitch is taken back"
    with Frames = ChosenFrames {} {
  tab = begin_night()
  freeze(tab, stall_with([(1, Grip.finger)], false))
  expect scene_of(tab) == at_rest
}

test "a press that outlasts a stall counts from when the page moves again"
    with Frames = ChosenFrames {} {
  set_time_limit(120s)
  (into_stall, is_heard_late, length) = (each(100, 1500), each(false, true), each(280ms, 286ms))
  tab = begin_night(:tiny)
  freeze(tab, Stall { length: 2000, is_heard_late, moves: [(into_stall, :down(:space))] })

  expect scene_of(tab) == dipping
  wait(length)
  tab.key_up("space")
  expect is_toss_high(tab) == (length > 283ms)
}

test "a release in a stall gives its own toss, though another key is pressed across it"
    with Frames = ChosenFrames {} {
  set_time_limit(120s)
  (is_heard_late, rest_of_dip) = (each(false, true), each(20, 26))
  tab = begin_night(:tiny)
  tab.key_down("space")
  next_frame(260)
  freeze(tab, Stall {
    length: 2000,
    is_heard_late,
    moves: [(10, :down(:arrow)), (rest_of_dip, :up(:space)), (1000, :up(:arrow))],
  })

  expect is_toss_high(tab) == (rest_of_dip == 26)
}

test "the rest of a stall isn't played after a release, however little is left"
    with Frames = ChosenFrames {} {
  tab = begin_practice("the cook, round 7")
  tab.resize(400, 500)
  tab.press("space")
  show_frames(1500)
  tab.key_down("space")
  next_frame(50)
  freeze(tab, Stall { length: 750, is_heard_late: each(false, true), moves: [(100, :up(:space))] })

  next_frame(50)
  expect scene_of(tab) == under_a_toss and lamps_lit(tab) == 1
}

test "in a stall, P still pauses, and only a press that outlasts it ends the pause"
    with Frames = ChosenFrames {} {
  set_time_limit(120s)
  (is_heard_late, lets_go) = (each(false, true), each(false, true))
  moves: List<(Int, Move)> = [(100, :pause), (200, :down(:space)), (300, :up(:space))]
  tab = begin_night(:tiny)
  freeze(tab, Stall { length: 1000, is_heard_late, moves: moves[..if lets_go { 3 } else { 2 }] })

  expect tab.is_visible("Resume") == lets_go and scene_of(tab) == at_rest
}

test "a press in a stall still begins a night, and the next one does nothing"
    with Frames = ChosenFrames {} {
  tab = open_page(:tiny)
  freeze(tab, Stall {
    length: 2000,
    is_heard_late: each(false, true),
    moves: [(500, :down(:space)), (600, :up(:space)), (1100, :down(:space)), (1200, :up(:space))],
  })

  expect tab.is_enabled("Pause") and scene_of(tab) == at_rest
}

test "a night that runs dry just before a release in a stall still ends"
    with Frames = ChosenFrames {} {
  tab = begin_night(:tiny)
  tab.key_down("space")
  show_frames(3500)
  freeze(tab, Stall {
    length: 2500,
    is_heard_late: each(false, true),
    moves: [(100, :down(:arrow)), (500, :up(:space)), (2000, :up(:arrow))],
  })

  expect caption_of(tab).starts_with("He returned 0 bows")
}
