import ./game { Game }

test "a stall is over 0.7 seconds between pictures, whatever time a late frame gives" {
  length = each(700_000, 700_100)
  var frames = FrameLog()
  _ = frames.add(16_000, 18_000)
  gap = frames.add(32_000, 16_000 + length)
  expect gap == Gap { from: 16_000, to: 16_000 + length } and frames.has_ended(gap)
  expect (frames.gap_at(400_000, 800_000) == gap) == (length > 700_000)
  expect frames.gap_at(16_000, 800_000) is none
}

test "two hitches in a row aren't taken for a stall" {
  var frames = FrameLog(), timeline = Timeline(Game {}, 0)
  for (frame, now) in [(16_000, 400_000), (800_000, 802_000)] {
    _ = timeline.advance_to(frames.add(frame, now).to)
  }

  expect timeline.game.night.now == 1 + 802 * 60 / 1000
}

type IntoStall = Int where 1 <= it <= 3_000_000

test "letting go of an earlier press is just as it would be with nothing else pressed" (
  others: List<(Bool, u8)>,
  time: IntoStall,
) {
  var timeline = Timeline(Game {}, 0)
  _ = timeline.set_button(true, 0)
  _ = timeline.advance_to(200_000)
  var button = Button()
  button.press(:keyboard(" "))
  var wait = Wait(200_000, timeline, button, is_paused: false)
  for (is_down, id) in others {
    wait.hear(if is_down { :press(:pointer(id)) } else { :release(:pointer(id)) }, 200_001)
  }

  wait.hear(:release(:keyboard(" ")), 200_000 + time)
  expect wait.take_events() == timeline.set_button(false, 200_000 + time)
  expect wait.timeline == timeline
}
