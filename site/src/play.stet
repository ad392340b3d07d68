// The game that's being played, and the one button that plays it.
import ./rules/game { Game }
import ./rules/timeline { Timeline }
import ./rules/toss { ticks_per_second }

// Keys and fingers all work the same button, which is down while any of them is.
pub type Control = keyboard(Text) | pointer(Int)

pub var timeline = Timeline(Game {}, 0.0)

// The ticks since the page opened, by which the scenery moves.
pub var clock = 0

var held = Set<Control>()

pub fn advance_to(time: F64) {
  @clock = (time * F64(ticks_per_second) / 1000.0).to_int_clamped()
  _ = @timeline.advance_to(time)
}

pub fn press(control: Control, time: F64) {
  @held.add(control)
  _ = @timeline.set_button(true, time)
}

pub fn release(control: Control, time: F64) {
  @held.swap_remove(control)
  if @held.is_empty() { _ = @timeline.set_button(false, time) }
}
