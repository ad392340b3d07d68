// Frames and inputs reach the game through here, so that it can wait for a stall.
import browser
import ./play
import ./rules/button { Control }
import ./rules/stalls { FrameLog, Input, Wait }
import ./rules/timeline { Gap, Micros, to_micros }
import ./sound

var frames = FrameLog()

// What to go back to if the gap that's being heard is a stall, and which game that's for.
var wait: Wait? = none
var waiting_game = 0

pub fn hear_frame(frame: Micros) {
  gap = @frames.add(frame, now())
  if gap.is_stall() {
    prepare_to_wait(gap)
    wait_through(gap)
  }

  play.advance_to(gap.to)
}

pub fn press(control: Control, time: Micros) {
  sound.wake()
  hear(:press(control), time)
}

pub fn release(control: Control, time: Micros) {
  sound.wake()
  hear(:release(control), time)
}

pub fn toggle_pause(time: Micros) { hear(:toggle_pause, time) }

pub fn leave() {
  hear(:leave, now())

  // A hidden page draws nothing, but that mustn't take back what's saved now.
  @wait = none
  play.leave_unattended()
}

fn now() -> Micros { to_micros(window.performance.now()) }

// The wait hears each input that may be in a stall. Until that's certain, the game does too.
fn hear(input: Input, time: Micros) {
  gap = @frames.gap_at(time, now())
  if gap is some(open) { prepare_to_wait(open) } else { @wait = none }
  if edit @wait is some(wait) { wait.hear(input, time) }
  if @wait is not none and gap is some(stall) and stall.is_stall() {
    wait_through(stall)
  } else {
    play.act_on(input, time)
  }
}

fn prepare_to_wait(gap: Gap) {
  if @wait?.since == gap.from and @waiting_game == play.games_begun { return }
  @wait = play.wait_from(gap.from)
  @waiting_game = play.games_begun
}

// A stall's presses may be heard after its end, so this starts again from the wait for each one.
fn wait_through(stall: Gap) {
  events = if edit @wait is some(wait) { wait.take_events() } else { return }
  waited = copy @wait else return
  if play.go_back_to(waited, events, stall.to) and @frames.has_ended(stall) {
    for control in waited.put_off { play.act_on(:press(control), stall.to) }
  }
}
