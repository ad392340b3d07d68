// The game that's being played, and the one button that plays it.
import ./best_night
import ./phase { Phase }
import ./rules/answer { model_holds }
import ./rules/events { Event }
import ./rules/game { Game }
import ./rules/night { Night }
import ./rules/practice { Lesson, Practice }
import ./rules/stalls { Control, Input, Wait }
import ./rules/timeline { Micros, Timeline, ticks_in }
import ./saved
import ./sound

pub var phase = Phase.title
pub var timeline = demonstration(0)

// This tells one game from the next.
pub var games_begun = 0

pub var practice = Practice(Lesson { guest: :child, round: 1 })
pub live lesson = @practice.lesson
pub live is_practice = @timeline.game.night.is_try()

// The count goes with the verdict that's showing, and is taken back with it. A stamp can't be taken
// back, so it waits until the try is judged.
pub live in_a_row = if @phase == :judging {
  @practice.after_try(@timeline.game.night).in_a_row
} else {
  @practice.in_a_row
}

// The ticks since the page opened, by which the scenery moves.
pub var clock = 0

var held = Set<Control>()

// The game has the button just while a control is down, and the page ends the night when it does.
tested claim if @phase.follows_button() { @timeline.is_held == not @held.is_empty() }

tested claim @phase.has_ended() == @timeline.game.night.is_over()

pub fn advance_to(time: Micros) {
  if @phase.is_paused() { return }
  @clock = ticks_in(time)
  if @phase == :title {
    demonstrate(time)
  } else if @phase == :showing {
    show_to(time)
  } else if @phase.follows_button() {
    follow(@timeline.advance_to(time))
  }
}

fn show_to(time: Micros) {
  sound.play_events(@timeline.show_to(time))
  if @timeline.game.night.is_over() { begin(@lesson.new_try(), :ready, time) }
}

// It skips the child, so that the first thing anyone sees is a toss, a bow and a catch.
fn demonstration(time: Micros) -> Timeline { Timeline(Game { night: Night(first_guest: 1) }, time) }

fn demonstrate(time: Micros) {
  _ = @timeline.advance_to(time)
  _ = @timeline.set_button(model_holds(@timeline.game.night.visit), time)

  // It only presses on a frame, so on a very slow screen even the demonstration can run dry.
  if @timeline.game.night.is_over() { @timeline = demonstration(time) }
}

pub fn act_on(input: Input, time: Micros) {
  match input {
    :press(control) => press(control, time)
    :release(control) => release(control, time)
    :toggle_pause if @phase.is_paused() => resume(time)
    :toggle_pause | :leave => pause(time)
  }
}

fn press(control: Control, time: Micros) {
  match @phase {
    :title | :over => begin_night(time)
    :playing => {
      @held.add(control)
      follow(@timeline.set_button(true, time))
    }
    :ready | :judging | :judged => press_between_tries(control, time)
    :paused => {
      // If the pause broke off a press, this one carries it on.
      if @timeline.is_held { @held.add(control) }
      resume(time)
    }
    :show_paused => resume(time)
    :ending | :picking | :showing => {}
  }
}

fn press_between_tries(control: Control, time: Micros) {
  is_fresh = @held.is_empty()
  @held.add(control)

  // If this press came before the try's end, the try goes on.
  if @phase == :judging { follow(@timeline.set_button(true, time)) }
  if is_fresh and @phase.awaits_try() { begin(@lesson.new_try(), :playing, time) }
}

fn release(control: Control, time: Micros) {
  @held.swap_remove(control)
  if @phase.follows_button() and @held.is_empty() { follow(@timeline.set_button(false, time)) }
}

pub fn go_to_picker(time: Micros) {
  settle_at(time)
  end_night.stop()
  begin(@lesson.new_try(), :picking, time)
}

pub fn pick(lesson: Lesson, time: Micros) {
  @practice = Practice(lesson)
  begin(lesson.new_try(), :ready, time)
}

pub fn show_me(time: Micros) {
  settle_at(time)
  if @phase.awaits_try() {
    sound.wake()
    begin(@lesson.new_try(), :showing, time)
  } else {
    // The click was heard late, and has taken a verdict back. That try has yet to be finished.
    @phase = @phase.on_pause()
  }
}

pub fn go_to_title(time: Micros) {
  settle_at(time)
  begin(demonstration(time).game, :title, time)
}

fn begin_night(time: Micros) {
  begin(Game {}, :playing, time)
  best_night.begin()
}

fn begin(game: Game, phase: Phase, time: Micros) {
  @timeline = Timeline(game, time)
  @held = Set()
  @games_begun += 1
  @phase = phase
}

// Brings the game to just this moment. No press from before it is still to be heard.
fn settle_at(time: Micros) {
  if @phase == :showing {
    show_to(time)
  } else if @phase.follows_button() {
    follow(@timeline.stop_at(time))
    count_any_verdict()
  }
}

fn pause(time: Micros) {
  settle_at(time)
  @phase = @phase.on_pause()
}

fn resume(time: Micros) {
  @phase = @phase.on_resume()
  @timeline.skip_to(time)
  if @phase.follows_button() and @held.is_empty() { follow(@timeline.set_button(false, time)) }
}

// The player has left the window, and won't be heard letting go of anything.
pub fn leave_unattended() {
  @held = Set()

  // The page may never run again. Frames don't save, since a late press can undo what they earn.
  if @phase.is_paused() { best_night.save_so_far(@timeline.game) }
}

// The game as it stands, for a stall to go back to. Only one that's under way waits for stalls.
pub fn wait_from(time: Micros) -> Wait? {
  if not @phase.is_under_way() { return none }
  Wait(time, @timeline, @held, @phase.is_paused())
}

// Puts the game as the wait has it, and goes on from this time. Returns false if it's too late.
pub fn go_back_to(wait: Wait, events: [Event], time: Micros) -> Bool {
  @held = wait.held
  if not @phase.can_be_taken_back() { return false }
  @timeline = wait.timeline
  follow(events)
  if wait.is_paused {
    count_any_verdict()
    @phase = @phase.on_pause()
  } else if @phase.is_under_way() {
    resume(max(time, @timeline.latest_time))
  }

  true
}

fn follow(events: [Event]) {
  if @is_practice { judge_try() } else if events.has(:dried_up) { end_night() }
  sound.play_events(events)
}

// A verdict shows as soon as the try ends, but isn't counted while a late press could take it back.
fn judge_try() {
  if @timeline.game.night.is_over() {
    @phase = :judging
    if @timeline.has_surely_ended() { count_any_verdict() }
  } else if @phase == :judging {
    @phase = :playing
  }
}

fn count_any_verdict() {
  if @phase != :judging { return }
  @phase = :judged
  @practice = @practice.after_try(@timeline.game.night)
  if @practice.has_earned_stamp() { saved.add_stamp(@practice) }
}

action end_night() {
  restart if running

  best_night.save_at_end(@timeline.game)
  @phase = :ending
  await sleep(1200ms)
  @phase = :over
}
