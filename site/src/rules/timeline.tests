import ./answer { model_holds }
import ./guests { Guest }
import ./playing { model_game }
import ./practice { Lesson, is_clean_try }

type FrameGap = Int where 4 <= it <= 100
type PressLength = Int where 0 <= it <= 399

fn ms(milliseconds: Int) -> Micros { to_micros(F64(milliseconds)) }

fn power_in_air(timeline: Timeline) -> Int? { timeline.game.night.water.tossed.first()?.toss.power }

test "a press gives the same toss at any frame rate, even if its end is heard late" (
  start: u8,
  length: PressLength,
  gap: FrameGap,
  lateness: u8,
) {
  var timeline = Timeline(Game {}, 0)
  end = start + length
  for frame in 0..Int(start) by gap { _ = timeline.advance_to(ms(frame)) }
  _ = timeline.set_button(true, ms(start))
  for frame in 0..end + lateness by gap { _ = timeline.advance_to(ms(frame)) }
  _ = timeline.set_button(false, ms(end))

  expect power_in_air(timeline) == 1 + length * 60 / 1000
  expect timeline.game.night.water.kept() == 60
}

test "a second is sixty ticks" {
  var timeline = Timeline(Game {}, 0)
  for frame in 0..=990 by each(5, 33, 110) { _ = timeline.advance_to(ms(frame)) }
  expect timeline.game.night.now == 60
}

test "neither a pause nor a stall is played" {
  var timeline = Timeline(Game {}, 0)
  _ = timeline.set_button(true, 0)
  timeline.skip_to(ms(500))
  _ = timeline.advance_to(ms(600))
  _ = timeline.advance_to(ms(60_000))
  _ = timeline.set_button(false, ms(60_100))
  expect power_in_air(timeline) == 13
}

// Chromium gives its times in tenths of a millisecond, and as floats, 64.1 - 14.1 is less than 50.
test "a press of just 50 ms gives the same toss whenever it begins" {
  start = each(0..1000)
  var timeline = Timeline(Game {}, 0)
  _ = timeline.set_button(true, to_micros(F64(start) / 10.0))
  _ = timeline.set_button(false, to_micros(F64(start + 500) / 10.0))
  expect power_in_air(timeline) == 4
}

test "a release that's only heard after a stall still gives its own toss" {
  var timeline = Timeline(Game {}, 0)
  _ = timeline.set_button(true, 0)
  for frame in [290, 1200, each(1216, 2500)] { _ = timeline.advance_to(ms(frame)) }
  _ = timeline.set_button(false, ms(310))
  expect power_in_air(timeline) == 19

  // The rest of the stall still isn't played.
  _ = timeline.advance_to(ms(2516))
  expect timeline.game.night.now == 1 + 19 + 1
}

test "a press that's only heard after a stall doesn't last through it" {
  var timeline = Timeline(Game {}, 0)
  for frame in [100, 5000] { _ = timeline.advance_to(ms(frame)) }
  _ = timeline.set_button(true, ms(200))
  _ = timeline.advance_to(ms(5016))
  expect timeline.game.night.kappa.press == 1 and timeline.game.night.water.in_dish == 60
}

test "a pause changes no toss, even if it's heard late" (
  before: u8,
  after: FrameGap,
  gap: FrameGap,
  lateness: u8,
) {
  var timeline = Timeline(Game {}, 0)
  _ = timeline.set_button(true, 0)
  for frame in 0..Int(before) + lateness by gap { _ = timeline.advance_to(ms(frame)) }
  _ = timeline.stop_at(ms(before))
  timeline.skip_to(ms(600))
  _ = timeline.set_button(false, ms(600 + after))
  expect power_in_air(timeline) == 1 + (before + after) * 60 / 1000
}

// The proofs about a timeline speak only of its night.
test "a press that's heard late counts no applause or gift twice" {
  // In the next three seconds the mayor is pleased, and then a goldfish lands.
  var game = model_game(7, :bowing)
  for _ in 0..30 * each(0..6) { _ = game.step(model_holds(game.night.visit)) }

  is_held = model_holds(game.night.visit)
  var prompt = Timeline(game, 0)
  _ = prompt.set_button(is_held, 0)
  var late = copy prompt
  _ = late.advance_to(ms(600))
  expect game_after_change(late, not is_held) == game_after_change(prompt, not is_held)
}

fn game_after_change(take timeline: Timeline, is_held: Bool) -> Game {
  _ = timeline.set_button(is_held, ms(10))
  _ = timeline.advance_to(ms(650))
  timeline.game
}

test "Show me is clean for all 56, at its true speed, on a fast screen or a slow one that stalls" {
  (guest, round, gap) = (Guest.all[each(0..8)], each(1..=7), each(7, 700))
  var timeline = Timeline(Lesson { guest, round }.new_try(), 0)
  for frame in 0..=2800 by gap { _ = timeline.show_to(ms(frame)) }
  for frame in 9000..=9700 by gap { _ = timeline.show_to(ms(frame)) }
  expect timeline.game.night.now == 1 + 3500 * 60 / 1000
  for frame in 9700..25_000 by gap { _ = timeline.show_to(ms(frame)) }
  expect is_clean_try(timeline.game.night)
}

test "a try's end isn't sure until a second of frames or a later press has followed it" {
  // Left alone, this try ends in just under five seconds.
  var timeline = Timeline(Lesson { guest: :child, round: 7 }.new_try(), 0)
  for frame in 0..=5000 by 500 { _ = timeline.advance_to(ms(frame)) }
  expect timeline.game.night.is_over() and not timeline.has_surely_ended()

  var stalled = copy timeline, pressed = copy timeline
  _ = stalled.advance_to(ms(60_000))
  expect not stalled.has_surely_ended()
  _ = stalled.set_button(true, ms(4800))
  expect not stalled.game.night.is_over()

  _ = pressed.set_button(true, ms(5000))
  expect pressed.has_surely_ended()

  for frame in [5400, 5800, 6000] {
    _ = timeline.advance_to(ms(frame))
    expect timeline.has_surely_ended() == (frame == 6000)
  }
}

test "a release that's heard late takes back the reasons with the drops" {
  var timeline = Timeline(Game {}, 0)
  _ = timeline.set_button(true, 0)
  _ = timeline.advance_to(ms(600))
  expect timeline.game.spills.tally() == [(:held_too_long, 5)]
  _ = timeline.set_button(false, ms(410))
  expect timeline.game.spills.tally() == [(:held_too_long, 1)]
}
