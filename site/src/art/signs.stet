// The signs that hang in the sky during practice, clear of the cues and the water.
import ./font { text_width, write }
import ./picture { Picture }
import ./reasons { draw_tag, tag_x }

pub fn draw_practice_sign(edit picture: Picture, in_a_row: Int, has_stamp: Bool) {
  draw_tag(edit picture, "PRACTICE", 2, :green)
  draw_tag(edit picture, "{in_a_row} IN A ROW", 14, :cream)
  if has_stamp {
    picture.box(tag_x + 32, 2, 11, 11, :red)
    for (x, y) in [(35, 5), (39, 5), (35, 9), (39, 9)] { picture.sparkle(tag_x + x, y, 1, :cream) }
    picture.dot(tag_x + 37, 7, :gold)
  }
}

// The button is where a reason would go, since he spills nothing.
pub fn draw_show_me(edit picture: Picture, is_held: Bool) {
  draw_tag(edit picture, "SHOW ME", 60, :green)
  (words, top) = if is_held { ("HOLD", 81) } else { ("LET GO", 75) }
  picture.box(tag_x - 43, top - 1, 87, 105 - top, :ink)
  picture.box(tag_x - 42, top, 85, 103 - top, :cream)
  picture.box(tag_x - 41, top + 1, 83, 20, if is_held { :gold } else { :indigo })
  write(
    edit picture,
    words,
    tag_x - text_width(words, 2) / 2,
    top + 4,
    if is_held { :ink } else { :cream },
    2,
  )
}
