// Turns the browser's keys, fingers and mouse buttons into inputs.
import browser
import widgets/shortcuts { Command }
import ./inputs
import ./key_times { key_time }
import ./play
import ./rules/timeline { to_micros }
import ./saved

type Shortcut = pause | mute

const commands: List<Command<Shortcut>> = [
  Command { id: :pause, label: "Pause", keys: "p" },
  Command { id: :pause, label: "Pause", keys: "escape" },
  Command { id: :mute, label: "Mute", keys: "m" },
]

var listener = shortcuts.Listener()

// Space bends the kappa even while a button has the focus, as it does after a click. Enter works
// that button. The stamp card needs both keys for itself.
fn is_game_key(event: KeyEvent) -> Bool {
  event.key is " " | "ArrowDown" and play.phase != :picking
}

pub fn press_key(event: KeyEvent) {
  if is_game_key(event) { event.prevent_default() }
  if event.repeat { return }
  if is_game_key(event) { inputs.press(:keyboard(event.key), key_time(event)) }
  shortcut = @listener.press(event, commands) else return
  match shortcut {
    :pause => inputs.toggle_pause(key_time(event))
    :mute => saved.toggle_sound()
  }
}

pub fn release_key(event: KeyEvent) {
  if not is_game_key(event) { return }
  event.prevent_default()
  inputs.release(:keyboard(event.key), key_time(event))
}

// Of the mouse's buttons, only the left counts.
pub fn press_pointer(event: PointerEvent) {
  if event.button == 0 {
    inputs.press(:pointer(event.id), to_micros(event.time_stamp))
  }
}

pub fn release_pointer(event: PointerEvent) {
  inputs.release(:pointer(event.id), to_micros(event.time_stamp))
}

// While another mouse button is down, the browser reports a change in the left one as a move.
pub fn follow_left_button(event: PointerEvent) {
  if event.button != 0 { return }
  mouse = browser.event_of(event.handle)?.as<MouseEvent>() else return
  (is_left_down, is_another_down) = (mouse.buttons % 2 == 1, mouse.buttons > 1)
  if not is_another_down { return }
  if is_left_down {
    press_pointer(event)

    // The other may have gone down outside the stage. This fails if they're all up again by now.
    target = mouse.target_element else return
    target.set_pointer_capture(event.id) catch _ {}
  } else {
    release_pointer(event)
  }
}
