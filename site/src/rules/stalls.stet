// A stall is over 0.7 seconds with no new picture. The game waits for it, whatever is pressed.
import ./events { Event }
import ./timeline { Micros, Timeline, longest_gap }

// Keys and fingers all work the same button, which is down while any of them is.
pub type Control = keyboard(Text) | pointer(Int)

pub type Input = press(Control) | release(Control) | toggle_pause | leave

// The time from one picture to the next. Until that comes, `to` is the present.
pub data Gap { from: Micros, to: Micros, has_ended: Bool }

pub fn Gap.is_stall(self) -> Bool { @to - @from > longest_gap }

// Frames that come this often are drawn at about the times that they give.
const steady_gap = 50_000

// When the page has drawn.
pub type Pictures { latest: Micros = 0, stalls: List<Gap> = [] }
  claim every stall in @stalls { stall.to - stall.from > 700_000 and stall.has_ended }

pub fn Pictures.new() -> Pictures { Pictures {} }

// Takes in a frame that's being drawn now, and returns the gap that it ends.
pub fn Pictures.add(edit self, frame: Micros, now: Micros) -> Gap {
  claim result.from == old @latest and result.to == @latest and result.has_ended

  // A stall is noted just when there was one, and it lasts until this picture is drawn.
  claim if max(frame, now) - old @latest > 700_000 {
    @stalls == old @stalls + [result] and result.to == max(frame, now)
  } else {
    @stalls == old @stalls and result.to - result.from <= 700_000
  }

  // After a hitch, the browser's first frame has the time at which it should have been drawn.
  time = if now - @latest > steady_gap { max(frame, now) } else { max(frame, @latest) }
  gap = Gap { from: @latest, to: time, has_ended: true }
  if gap.is_stall() { @stalls.push(gap) }
  @latest = time
  gap
}

// The gap that this time is inside, if that was a stall, or may yet turn out to be one.
pub fn Pictures.gap_at(self, time: Micros, now: Micros) -> Gap? {
  claim (result is none)
    == (time <= @latest and every stall in @stalls { time <= stall.from or stall.to <= time })
  claim if result is some(gap) { gap.from < time <= gap.to }

  if time > @latest {
    return Gap { from: @latest, to: max(time, now), has_ended: false }
  }

  @stalls.last_where(stall => stall.from < time < stall.to)
}

// The game as it stands if the gap after a picture is a stall. Nobody can tell at first, so the
// page plays on, and keeps this to go back to.
pub type Wait {
  pub readonly since: Micros,
  pub readonly timeline: Timeline,
  // These have been down since before the stall.
  pub readonly held: Set<Control>,
  // These went down inside it, and count from when the page moves again.
  pub readonly put_off: Set<Control>,
  pub readonly is_paused: Bool,
  has_paused: Bool,
  events: List<Event>,
}

pub fn Wait.new(since: Micros, timeline: Timeline, held: Set<Control>, is_paused: Bool) -> Wait {
  Wait { since, timeline, held, put_off: Set(), is_paused, has_paused: is_paused, events: [] }
}

pub fn Wait.hear(edit self, input: Input, time: Micros) {
  // Nothing moves the game but letting go of a press that began before the stall.
  claim identical(@timeline, old @timeline) or (input is :release(it) and (old @held).has(it))
  claim every control: Control {
    @held.has(control) == ((old @held).has(control) and input != :release(control))
  }

  // A press that also ends inside the stall is forgotten.
  claim every control: Control {
    @put_off.has(control)
      == (input == :press(control) or ((old @put_off).has(control) and input != :release(control)))
  }

  claim if input is :press(_) | :release(_) { @is_paused == old @is_paused }

  match input {
    :press(control) => @put_off.add(control)
    :release(control) => @release(control, time)
    :toggle_pause | :leave => {
      @is_paused = input == :leave or not @is_paused
      @has_paused = true
    }
  }
}

fn Wait.release(edit self, control: Control, time: Micros) {
  @put_off.swap_remove(control)
  if not @held.has(control) { return }
  @held.swap_remove(control)

  // After a pause, he only rises once the page moves.
  if @held.is_empty() and not @has_paused { @events.append(@timeline.set_button(false, time)) }
}

// What has happened since this was last asked.
pub fn Wait.take_events(edit self) -> List<Event> { replace(edit @events, []) }
