// Practice: picking a lesson, one try after another, and Show me.
part of play

pub var practice = Practice(Lesson { guest: :child, round: 1 })
pub live lesson = @practice.lesson
pub live is_practice = @timeline.game.night.is_try

// The count goes with the verdict that's showing, and is taken back with it. A stamp can't be taken
// back, so it waits until the try is judged.
pub live in_a_row = if @phase == :judging {
  @practice.after_try(@timeline.game.night).in_a_row
} else {
  @practice.in_a_row
}

pub fn go_to_picker(time: Micros) {
  settle_at(time)
  end_night.stop()
  begin(@lesson.new_try(), :picking, time)
}

pub fn pick(lesson: Lesson, time: Micros) {
  @practice = Practice(lesson)
  begin(lesson.new_try(), :ready, time)
}

fn press_between_tries(control: Control, time: Micros) {
  is_fresh = not @button.is_down()
  @button.press(control)

  // If this press came before the try's end, the try goes on.
  if @phase == :judging { follow(@timeline.set_button(true, time)) }
  if is_fresh and @phase.awaits_try() { begin(@lesson.new_try(), :playing, time) }
}

// A verdict shows as soon as the try ends, but isn't counted while a late press could take it back.
fn judge_try() {
  if @timeline.game.night.is_over() {
    @phase = :judging
    if @timeline.has_surely_ended() { count_any_verdict() }
  } else if @phase == :judging {
    @phase = :playing
  }
}

fn count_any_verdict() {
  if @phase != :judging { return }
  @phase = :judged
  @practice = @practice.after_try(@timeline.game.night)
  if @practice.has_earned_stamp() { saved.add_stamp(@practice) }
}

pub fn show_me(time: Micros) {
  settle_at(time)
  if @phase.awaits_try() {
    sound.wake()
    begin(@lesson.new_try(), :showing, time)
  } else {
    // The click was heard late, and has taken a verdict back. That try has yet to be finished.
    @phase = @phase.on_pause()
  }
}

fn show_to(time: Micros) {
  sound.play_events(@timeline.show_to(time))
  if @timeline.game.night.is_over() { begin(@lesson.new_try(), :ready, time) }
}
