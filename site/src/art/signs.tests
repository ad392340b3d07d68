import ./reading { shows }

test "Show me says whether the button is down" (is_held: Bool) {
  var picture = Picture(216)
  draw_show_me(edit picture, is_held)
  expect shows(picture, "SHOW ME", :ink) and shows(picture, "HOLD", :ink, scale: 2) == is_held
  expect shows(picture, "LET GO", :cream, scale: 2) == not is_held
}

test "the sign has the clean tries in a row, and the stamp once it's earned" (has_stamp: Bool) {
  var picture = Picture(216)
  draw_practice_sign(edit picture, 2, has_stamp)
  expect shows(picture, "PRACTICE", :ink) and shows(picture, "2 IN A ROW", :ink)
  expect picture.pixels.has(:red) == has_stamp
}
