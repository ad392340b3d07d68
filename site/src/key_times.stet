// When a key really went down or came up.
//
// With nothing focused, a handler gets a copy of the browser's event, which is stamped with the
// time that it was heard. So the window notes each original on its way down.
import browser
import ./rules/timeline { Micros, to_micros }

var original: KeyboardEvent? = none

pub fn note_key_times() {
  window.on_keydown(event => note(event), capture: true)
  window.on_keyup(event => note(event), capture: true)
}

// The window hears the copy too, while the original is still being dispatched.
fn note(event: KeyboardEvent) {
  is_copy = @original?.current_target is not none
  if not is_copy { @original = event }
}

pub fn key_time(event: KeyEvent) -> Micros {
  // A page test stamps a handler's events by a clock of its own, and is never late.
  if browser.event_of(event.handle)?.time_stamp != event.time_stamp {
    return to_micros(event.time_stamp)
  }

  to_micros(@original?.time_stamp else event.time_stamp)
}
