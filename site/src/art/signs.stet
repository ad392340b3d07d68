// The signs that hang in the sky during practice, clear of the cues and the water.
import ./font { text_width, write }
import ./picture { Picture }
import ./reasons { draw_tag, tag_x }

// The button is where a reason would go, since he spills nothing.
pub fn draw_show_me(edit picture: Picture, is_held: Bool) {
  draw_tag(edit picture, "SHOW ME", 4, :green)
  (words, top) = if is_held { ("HOLD", 81) } else { ("LET GO", 75) }
  picture.box(tag_x - 43, top - 1, 87, 105 - top, :ink)
  picture.box(tag_x - 42, top, 85, 103 - top, :cream)
  picture.box(tag_x - 41, top + 1, 83, 20, if is_held { :gold } else { :indigo })
  write(
    edit picture,
    words,
    tag_x - text_width(words, 2) / 2,
    top + 4,
    if is_held { :ink } else { :cream },
    2,
  )
}
