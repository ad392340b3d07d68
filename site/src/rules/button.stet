// Keys and fingers all work the same button, which is down while any of them is.

pub type Control = keyboard(Text) | pointer(Int)

pub type Button { pub readonly held: Set<Control> = Set() }

pub fn Button.new() -> Button { Button {} }

pub fn Button.is_down(self) -> Bool { not @held.is_empty() }

pub fn Button.press(edit self, control: Control) { @held.add(control) }

// Returns whether this brings the button up.
pub fn Button.release(edit self, control: Control) -> Bool {
  claim result == ((old self).is_down() and not @is_down())

  if not @held.has(control) { return false }
  @held.swap_remove(control)
  not @is_down()
}

test "the button only comes up with the last control that was down" {
  var button = Button()
  button.press(:keyboard(" "))
  button.press(:pointer(1))
  expect not button.release(:pointer(2)) and not button.release(:keyboard(" "))
  expect button.is_down() and button.release(:pointer(1))
  expect not button.is_down() and not button.release(:pointer(1))
}
