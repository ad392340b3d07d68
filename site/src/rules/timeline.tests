type FrameGap = Int where 4 <= it <= 100
type PressLength = Int where 0 <= it <= 399

fn power_in_air(timeline: Timeline) -> Int? { timeline.game.night.water.tossed.first()?.toss.power }

test "a press gives the same toss at any frame rate, even if its end is heard late" (
  start: u8,
  length: PressLength,
  gap: FrameGap,
  lateness: u8,
) {
  var timeline = Timeline(Game {}, 0.0)
  end = start + length
  for frame in 0..Int(start) by gap { _ = timeline.advance_to(F64(frame)) }
  _ = timeline.set_button(true, F64(start))
  for frame in 0..end + lateness by gap { _ = timeline.advance_to(F64(frame)) }
  _ = timeline.set_button(false, F64(end))

  expect power_in_air(timeline) == 1 + length * 60 / 1000
  expect timeline.game.night.water.kept() == 60
}

test "a second is sixty ticks" {
  var timeline = Timeline(Game {}, 0.0)
  for frame in 0..=990 by each(5, 33, 110) { _ = timeline.advance_to(F64(frame)) }
  expect timeline.game.night.now == 60
}

test "neither a pause nor a stall is played" {
  var timeline = Timeline(Game {}, 0.0)
  _ = timeline.set_button(true, 0.0)
  timeline.skip_to(500.0)
  _ = timeline.advance_to(600.0)
  _ = timeline.advance_to(60_000.0)
  _ = timeline.set_button(false, 60_100.0)
  expect power_in_air(timeline) == 13
}
