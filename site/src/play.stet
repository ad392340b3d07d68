// The game that's being played, and the one button that plays it.
import browser
import ./music { notes_for }
import ./phase { Phase }
import ./rules/answer { model_holds }
import ./rules/events { Event }
import ./rules/game { Game }
import ./rules/night { Night }
import ./rules/practice { Lesson, Practice }
import ./rules/stalls { Control, Gap, Input, Pictures, Wait }
import ./rules/timeline { Micros, Timeline, ticks_in, to_micros }
import ./saved
import ./sound

pub var phase = Phase.title
pub var timeline = demonstration(0)
pub var is_new_best = false

pub var practice = Practice(Lesson { guest: :child, round: 1 })
pub live lesson = @practice.lesson
pub live is_practice = @timeline.game.night.is_try()

// The count goes with the verdict that's showing, and is taken back with it. A stamp can't be taken
// back, so it waits until the try is judged.
pub live in_a_row = if @phase == :judging {
  @practice.after_try(@timeline.game.night).in_a_row
} else {
  @practice.in_a_row
}

// The ticks since the page opened, by which the scenery moves.
pub var clock = 0

var held = Set<Control>()

var pictures = Pictures()
var wait: Wait? = none

// What this night last offered for the record.
var saved_applause: Int? = none

// The game has the button just while a control is down, and the page ends the night when it does.
tested claim if @phase.follows_button() { @timeline.is_held == not @held.is_empty() }

tested claim @phase.has_ended() == @timeline.game.night.is_over()

fn now() -> Micros { to_micros(window.performance.now()) }

pub fn advance_to(frame: Micros) {
  gap = @pictures.add(frame, now())
  if gap.is_stall() {
    prepare_to_wait(gap)
    wait_through(gap)
  }

  if @phase.is_paused() { return }
  time = gap.to
  @clock = ticks_in(time)
  if @phase == :title {
    demonstrate(time)
  } else if @phase == :showing {
    show_to(time)
  } else if @phase.follows_button() {
    follow(@timeline.advance_to(time))
  }
}

fn show_to(time: Micros) {
  sound_out(@timeline.show_to(time))
  if @timeline.game.night.is_over() { begin(@lesson.new_try(), :ready, time) }
}

// It skips the child, so that the first thing anyone sees is a toss, a bow and a catch.
fn demonstration(time: Micros) -> Timeline { Timeline(Game { night: Night(first_guest: 1) }, time) }

fn demonstrate(time: Micros) {
  _ = @timeline.advance_to(time)
  _ = @timeline.set_button(model_holds(@timeline.game.night.visit), time)

  // It only presses on a frame, so on a very slow screen even the demonstration can run dry.
  if @timeline.game.night.is_over() { @timeline = demonstration(time) }
}

// Returns whether this is known to have come in a stall, in a night or a try. If so, it has been
// dealt with.
fn is_in_stall(input: Input, time: Micros) -> Bool {
  gap = @pictures.gap_at(time, now()) else {
    @wait = none
    return false
  }

  prepare_to_wait(gap)
  if edit @wait is some(wait) { wait.hear(input, time) } else { return false }
  if gap.is_stall() { wait_through(gap) }
  gap.is_stall()
}

fn prepare_to_wait(gap: Gap) {
  if @wait?.since == gap.from { return }
  @wait = if @phase.is_under_way() {
    Wait(gap.from, @timeline, @held, @phase.is_paused())
  } else {
    none
  }
}

// A stall's presses may be heard after its end, so this starts again from the wait for each one.
fn wait_through(stall: Gap) {
  events = if edit @wait is some(wait) { wait.take_events() } else { return }
  waited = copy @wait else return
  @held = waited.held
  if not @phase.can_be_taken_back() { return }
  @timeline = waited.timeline
  follow(events)
  if waited.is_paused {
    count_any_verdict()
    @phase = @phase.on_pause()
  } else if @phase.is_under_way() {
    resume(max(stall.to, @timeline.latest_time))
  }

  if not stall.has_ended { return }
  for control in waited.put_off { begin_press(control, stall.to) }
}

pub fn press(control: Control, time: Micros) {
  sound.wake()
  if not is_in_stall(:press(control), time) { begin_press(control, time) }
}

fn begin_press(control: Control, time: Micros) {
  match @phase {
    :title | :over => begin_night(time)
    :playing => {
      @held.add(control)
      follow(@timeline.set_button(true, time))
    }
    :ready | :judging | :judged => press_between_tries(control, time)
    :paused => {
      // If the pause broke off a press, this one carries it on.
      if @timeline.is_held { @held.add(control) }
      resume(time)
    }
    :show_paused => resume(time)
    :ending | :picking | :showing => {}
  }
}

fn press_between_tries(control: Control, time: Micros) {
  is_fresh = @held.is_empty()
  @held.add(control)

  // If this press came before the try's end, the try goes on.
  if @phase == :judging { follow(@timeline.set_button(true, time)) }
  if is_fresh and @phase.awaits_try() { begin(@lesson.new_try(), :playing, time) }
}

pub fn release(control: Control, time: Micros) {
  sound.wake()
  if is_in_stall(:release(control), time) { return }
  @held.swap_remove(control)
  if @phase.follows_button() and @held.is_empty() { follow(@timeline.set_button(false, time)) }
}

pub fn toggle_pause(time: Micros) {
  if is_in_stall(:toggle_pause, time) { return }
  if @phase.is_paused() { resume(time) } else { pause(time) }
}

pub fn go_to_picker(time: Micros) {
  settle_at(time)
  end_night.stop()
  begin(@lesson.new_try(), :picking, time)
}

pub fn pick(lesson: Lesson, time: Micros) {
  @practice = Practice(lesson)
  begin(lesson.new_try(), :ready, time)
}

pub fn show_me(time: Micros) {
  settle_at(time)
  if @phase.awaits_try() {
    sound.wake()
    begin(@lesson.new_try(), :showing, time)
  } else {
    // The click was heard late, and has taken a verdict back. That try has yet to be finished.
    @phase = @phase.on_pause()
  }
}

pub fn go_to_title(time: Micros) {
  settle_at(time)
  begin(demonstration(time).game, :title, time)
}

fn begin_night(time: Micros) {
  begin(Game {}, :playing, time)
  @saved_applause = none
}

fn begin(game: Game, phase: Phase, time: Micros) {
  @timeline = Timeline(game, time)
  @held = Set()
  @wait = none
  @phase = phase
}

// Brings the game to just this moment. No press from before it is still to be heard.
fn settle_at(time: Micros) {
  if @phase == :showing {
    show_to(time)
  } else if @phase.follows_button() {
    follow(@timeline.stop_at(time))
    count_any_verdict()
  }
}

fn pause(time: Micros) {
  settle_at(time)
  @phase = @phase.on_pause()
}

fn resume(time: Micros) {
  @phase = @phase.on_resume()
  @timeline.skip_to(time)
  if @phase.follows_button() and @held.is_empty() { follow(@timeline.set_button(false, time)) }
}

// A test's browser can't lose the focus without hiding its tab. This lets a test do just that.
pub port WindowEvents {
  wait_for(names: List<Text>) within forever -> heard
}

pub data BrowserWindowEvents {}

pub BrowserWindowEvents is WindowEvents {
  fn wait_for(self, names: List<Text>) -> WindowEvents.wait_for {
    await Window.wait_for(names)
    :heard
  }
}

// A key that's let go in another window is never reported, and would pour the dish dry.
task pause_when_left {
  loop {
    match await WindowEvents.wait_for(["blur", "visibilitychange", "pagehide"]) {
      :heard => leave(now())
      :canceled => return
      else => panic("the browser can't report leaving the window")
    }
  }
}

fn leave(time: Micros) {
  if not is_in_stall(:leave, time) { pause(time) }
  @held = Set()

  // A hidden page draws nothing, but that mustn't take back what's saved here.
  @wait = none

  // The page may never run again. Frames don't save, since a late press can undo what they earn.
  if @phase.is_paused() { _ = save_applause() }
}

// Returns whether this night beats every other.
fn save_applause() -> Bool {
  game = @timeline.game
  if game.night.is_try() { return false }
  is_best = saved.record_applause(game, @saved_applause)
  @saved_applause = game.score.applause
  is_best
}

fn follow(events: [Event]) {
  if @is_practice { judge_try() } else if events.has(:dried_up) { end_night() }
  sound_out(events)
}

fn sound_out(events: [Event]) {
  if saved.is_muted { return }
  for note in events.flat_map(notes_for) { sound.play(note) }
}

// A verdict shows as soon as the try ends, but isn't counted while a late press could take it back.
fn judge_try() {
  if @timeline.game.night.is_over() {
    @phase = :judging
    if @timeline.has_surely_ended() { count_any_verdict() }
  } else if @phase == :judging {
    @phase = :playing
  }
}

fn count_any_verdict() {
  if @phase != :judging { return }
  @phase = :judged
  @practice = @practice.after_try(@timeline.game.night)
  if @practice.has_earned_stamp() { saved.add_stamp(@practice) }
}

action end_night() {
  restart if running

  @is_new_best = save_applause()
  @phase = :ending
  await sleep(1200ms)
  @phase = :over
}
