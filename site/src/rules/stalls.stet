// A stall is a gap of over 0.7 seconds. The game waits for it, whatever is pressed.
//
// Two things look for one, to decide different questions:
// - A Timeline decides which time is played. It skips any stall between the times that it's given,
//   of frames and presses alike. That's why a release that comes too far into one counts none of
//   it.
// - A FrameLog decides which inputs came in a stall, by frames alone. A timeline can't tell, since
//   tapping a frozen page would cut the stall into short gaps, and it would play those.
//
// A Wait then keeps those inputs from the timeline.
import ./button { Button, Control }
import ./events { Event }
import ./timeline { Gap, Micros, Timeline }

pub type Input = press(Control) | release(Control) | toggle_pause | leave

// Frames that come this often are drawn at about the times that they give.
const steady_gap = 50_000

// When the page last drew a frame, and the stalls between its frames.
pub type FrameLog { latest: Micros = 0, stalls: List<Gap> = [] }
  claim every stall in @stalls { stall.to - stall.from > 700_000 and stall.to <= @latest }

pub fn FrameLog.new() -> FrameLog { FrameLog {} }

// Takes in a frame that's being drawn now, and returns the gap that it ends.
pub fn FrameLog.add(edit self, frame: Micros, now: Micros) -> Gap {
  claim result.from == old @latest and result.to == @latest

  // A stall is noted just when there was one, and it lasts until this frame is drawn.
  claim if max(frame, now) - old @latest > 700_000 {
    @stalls == old @stalls + [result] and result.to == max(frame, now)
  } else {
    @stalls == old @stalls and result.to - result.from <= 700_000
  }

  // After a hitch, the browser's first frame has the time at which it should have been drawn.
  time = if now - @latest > steady_gap { max(frame, now) } else { max(frame, @latest) }
  gap = Gap { from: @latest, to: time }
  if gap.is_stall() { @stalls.push(gap) }
  @latest = time
  gap
}

// The gap that this time is inside, if that was a stall, or may yet turn out to be one. Until
// the frame that ends it has come, it lasts up to the present.
pub fn FrameLog.gap_at(self, time: Micros, now: Micros) -> Gap? {
  claim (result is none)
    == (time <= @latest and every stall in @stalls { time <= stall.from or stall.to <= time })
  claim if result is some(gap) {
    gap.from < time <= gap.to and @has_ended(gap) == (time <= @latest)
  }

  if time > @latest { return Gap { from: @latest, to: max(time, now) } }

  @stalls.last_where(stall => stall.from < time < stall.to)
}

pub fn FrameLog.has_ended(self, gap: Gap) -> Bool { gap.to <= @latest }

// A pause stops a wait's timeline for the rest of the stall, even if it's resumed there.
pub type Pause = unpaused | paused | resumed

// The game as it stands if the gap after a frame is a stall. Nobody can tell at first, so the
// page plays on, and keeps this to go back to.
pub type Wait {
  pub readonly since: Micros,
  pub readonly timeline: Timeline,
  // This has just the controls that have been down since before the stall.
  pub readonly button: Button,
  // These went down inside it, and count from when the page moves again.
  pub readonly put_off: Set<Control>,
  pub readonly pause: Pause,
  events: List<Event>,
}

pub fn Wait.new(since: Micros, timeline: Timeline, button: Button, is_paused: Bool) -> Wait {
  pause: Pause = if is_paused { :paused } else { :unpaused }
  Wait { since, timeline, button, put_off: Set(), pause, events: [] }
}

pub fn Wait.hear(edit self, input: Input, time: Micros) {
  // Nothing moves the game but letting go of a press that began before the stall.
  claim identical(@timeline, old @timeline)
    or (input is :release(it) and (old @button.held).has(it))
  claim every control: Control {
    @button.held.has(control) == ((old @button.held).has(control) and input != :release(control))
  }

  // A press that also ends inside the stall is forgotten.
  claim every control: Control {
    @put_off.has(control)
      == (input == :press(control) or ((old @put_off).has(control) and input != :release(control)))
  }

  claim if input is :press(_) | :release(_) { @pause == old @pause }

  match input {
    :press(control) => @put_off.add(control)
    :release(control) => @release(control, time)
    :toggle_pause if @pause == :paused => @pause = :resumed
    :toggle_pause | :leave => @pause = :paused
  }
}

fn Wait.release(edit self, control: Control, time: Micros) {
  @put_off.swap_remove(control)

  // After a pause, he only rises once the page moves.
  if @button.release(control) and @pause == :unpaused {
    @events.append(@timeline.set_button(false, time))
  }
}

// What has happened since this was last asked.
pub fn Wait.take_events(edit self) -> List<Event> { replace(edit @events, []) }
