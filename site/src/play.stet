// The game that's being played, and what each frame and input does to it in each phase.
import ./best_night
import ./phase { Phase }
import ./rules/button { Button, Control }
import ./rules/demonstration { demonstrate, demonstration }
import ./rules/events { Event }
import ./rules/game { Game }
import ./rules/practice { Lesson, Practice }
import ./rules/stalls { Input, Wait }
import ./rules/timeline { Micros, Timeline, ticks_in }
import ./saved
import ./sound

part tries

pub var phase = Phase.title
pub var timeline = Timeline(demonstration(), 0)

// This tells one game from the next.
pub var games_begun = 0

// The ticks since the page opened, by which the scenery moves.
pub var clock = 0

var button = Button()

// The game has the button just while a control is down, and the page ends the night when it does.
tested claim if @phase.follows_button() { @timeline.is_held == @button.is_down() }

tested claim @phase.has_ended() == @timeline.game.night.is_over()

pub fn advance_to(time: Micros) {
  if @phase.is_paused() { return }
  @clock = ticks_in(time)
  if @phase == :title {
    demonstrate(edit @timeline, time)
  } else if @phase == :showing {
    show_to(time)
  } else if @phase.follows_button() {
    follow(@timeline.advance_to(time))
  }
}

pub fn act_on(input: Input, time: Micros) {
  match input {
    :press(control) => press(control, time)
    :release(control) => release(control, time)
    :toggle_pause if @phase.is_paused() => resume(time)
    :toggle_pause | :leave => pause(time)
  }
}

fn press(control: Control, time: Micros) {
  match @phase {
    :title | :over => begin_night(time)
    :playing => {
      @button.press(control)
      follow(@timeline.set_button(true, time))
    }
    :ready | :judging | :judged => press_between_tries(control, time)
    :paused => {
      // If the pause broke off a press, this one carries it on.
      if @timeline.is_held { @button.press(control) }
      resume(time)
    }
    :show_paused => resume(time)
    :ending | :picking | :showing => {}
  }
}

fn release(control: Control, time: Micros) {
  if @button.release(control) and @phase.follows_button() {
    follow(@timeline.set_button(false, time))
  }
}

fn pause(time: Micros) {
  settle_at(time)
  @phase = @phase.on_pause()
}

fn resume(time: Micros) {
  @phase = @phase.on_resume()
  @timeline.skip_to(time)
  if @phase.follows_button() and not @button.is_down() { follow(@timeline.set_button(false, time)) }
}

// Brings the game to just this moment. No press from before it is still to be heard.
fn settle_at(time: Micros) {
  if @phase == :showing {
    show_to(time)
  } else if @phase.follows_button() {
    follow(@timeline.stop_at(time))
    count_any_verdict()
  }
}

// The player has left the window, and won't be heard letting go of anything.
pub fn leave_unattended() {
  @button = Button()

  // The page may never run again. Frames don't save, since a late press can undo what they earn.
  if @phase.is_paused() { best_night.save_so_far(@timeline.game) }
}

// The game as it stands, for a stall to go back to. Only one that's under way waits for stalls.
pub fn wait_from(time: Micros) -> Wait? {
  if not @phase.is_under_way() { return none }
  Wait(time, @timeline, @button, @phase.is_paused())
}

// Puts the game as the wait has it, and goes on from this time. Returns false if it's too late.
pub fn go_back_to(wait: Wait, events: [Event], time: Micros) -> Bool {
  @button = wait.button
  if not @phase.can_be_taken_back() { return false }
  @timeline = wait.timeline
  follow(events)
  if wait.pause == :paused {
    count_any_verdict()
    @phase = @phase.on_pause()
  } else if @phase.is_under_way() {
    resume(max(time, @timeline.latest_time))
  }

  true
}

pub fn go_to_title(time: Micros) {
  settle_at(time)
  begin(demonstration(), :title, time)
}

fn begin_night(time: Micros) {
  begin(Game {}, :playing, time)
  best_night.begin()
}

fn begin(game: Game, phase: Phase, time: Micros) {
  @timeline = Timeline(game, time)
  @button = Button()
  @games_begun += 1
  @phase = phase
}

// Acts on what has just happened in the game.
fn follow(events: [Event]) {
  if @is_practice { judge_try() } else if events.has(:dried_up) { end_night() }
  sound.play_events(events)
}

action end_night() {
  restart if running

  best_night.save_at_end(@timeline.game)
  @phase = :ending
  await sleep(1200ms)
  @phase = :over
}
