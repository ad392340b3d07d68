// Proofs that frames make no difference to what's played. The page never calls these.
part of timeline

// Presses the button for no longer than a dip can last. Between the two changes, the page may play
// any frames at all: early, late, out of order, or after a stall.
pub fn dip_among_frames(
  edit timeline: Timeline,
  down: Micros,
  frames: [Micros],
  up: Micros,
) -> Night {
  require not timeline.is_held and down <= up and ticks_in(up - down) < longest_dip

  // The result is the night as it was at the press.
  claim result.after_ticks(true, ticks_lasted(up - down)) == timeline.game_at_change.night
  claim timeline.game_at_change.night.after_ticks(false, 1) == timeline.game.night

  _ = timeline.set_button(true, down)
  pressed = copy timeline
  for frame in frames {
    invariant timeline.has_same_change_as(pressed) and timeline.is_unbroken_until(up)

    _ = timeline.advance_to(frame)
  }

  _ = timeline.set_button(false, up)
  pressed.game_at_change.night
}

// The time from one frame to the next, on any screen that doesn't stall.
pub type FrameTime = Int where 1 <= it <= longest_gap

// Holds the button, or leaves it, for this many ticks, by the two calls that the page makes.
pub fn keep_button(edit timeline: Timeline, is_held: Bool, ticks: Int, frame_time: FrameTime) {
  proved require timeline.is_up_to_date() and ticks >= 1
  claim timeline.is_up_to_date()
  claim (old timeline.game.night).after_ticks(is_held, ticks) == timeline.game.night

  earlier = if is_held == timeline.is_held { timeline.ticks_since_change } else { 0 }
  _ = timeline.set_button(is_held, timeline.latest_time)
  play_frames(edit timeline, earlier + ticks, frame_time)
  proof ticks_add_up(
    timeline.game_at_change.night,
    old timeline.game.night,
    is_held,
    earlier,
    ticks,
  )
}

// Plays frames until this many ticks have passed since the latest change.
fn play_frames(edit timeline: Timeline, ticks: Int, frame_time: FrameTime) {
  proved require timeline.is_up_to_date() and ticks >= timeline.ticks_since_change
  claim timeline.is_up_to_date() and timeline.has_same_change_as(old timeline)
  claim timeline.ticks_since_change == ticks

  skipped = timeline.skips_since_change.sum(skip => skip.to - skip.from)
  end = timeline.changed_at + skipped + ((ticks - 1) * micros_per_second).ceil_div(ticks_per_second)
  while timeline.latest_time < end {
    invariant timeline.is_up_to_date() and timeline.has_same_change_as(old timeline)
    invariant timeline.skips_since_change == old timeline.skips_since_change
    invariant timeline.ticks_since_change <= ticks

    _ = timeline.advance_to(min(timeline.latest_time + frame_time, end))
  }
}

proof fn ticks_add_up(start: Night, middle: Night, is_held: Bool, first: Int, second: Int) {
  require first >= 0 and second >= 0 and start.after_ticks(is_held, first) == middle
  claim start.after_ticks(is_held, first + second) == middle.after_ticks(is_held, second)

  if second > 0 { ticks_add_up(start, middle, is_held, first, second - 1) }
}

proof fn stays_over(start: Night, is_held: Bool, earlier: Int, later: Int) {
  require 0 <= earlier <= later
  claim if start.after_ticks(is_held, later) is some(last) and not last.water.is_dry() {
    start.after_ticks(is_held, earlier) is some(night) and not night.water.is_dry()
  }

  if earlier < later { stays_over(start, is_held, earlier, later - 1) }
}
