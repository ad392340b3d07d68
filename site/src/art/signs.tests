import ./reading { shows }

test "Show me says whether the button is down" (is_held: Bool) {
  var picture = Picture(216)
  draw_show_me(edit picture, is_held)
  expect shows(picture, "SHOW ME", :ink) and shows(picture, "HOLD", :ink, scale: 2) == is_held
  expect shows(picture, "LET GO", :cream, scale: 2) == not is_held
}
