// Lettering in whole pixels, since the browser's text would blend the colors.
import ./picture { Color, Picture }

const letters = "ABCDEFGHIJKLMNOPQRSTUVWXYZ0123456789!+x .,"
const letters_per_band = 14

// Each of these includes a pixel of space.
const letter_width = 6
const letter_height = 8

const sheet_text = """
  .###. ####. .###. ####. ##### ##### .###. #...# .###. ..### #...# #.... #...# #...#
  #...# #...# #...# #...# #.... #.... #...# #...# ..#.. ...#. #..#. #.... ##.## ##..#
  #...# #...# #.... #...# #.... #.... #.... #...# ..#.. ...#. #.#.. #.... #.#.# ##..#
  ##### ####. #.... #...# ####. ####. #.### ##### ..#.. ...#. ##... #.... #.#.# #.#.#
  #...# #...# #.... #...# #.... #.... #...# #...# ..#.. ...#. #.#.. #.... #...# #..##
  #...# #...# #...# #...# #.... #.... #...# #...# ..#.. #..#. #..#. #.... #...# #..##
  #...# ####. .###. ####. ##### #.... .#### #...# .###. .##.. #...# ##### #...# #...#

  .###. ####. .###. ####. .#### ##### #...# #...# #...# #...# #...# ##### .###. ..#..
  #...# #...# #...# #...# #.... ..#.. #...# #...# #...# #...# #...# ....# #...# .##..
  #...# #...# #...# #...# #.... ..#.. #...# #...# #...# .#.#. .#.#. ...#. #...# ..#..
  #...# ####. #...# ####. .###. ..#.. #...# #...# #.#.# ..#.. ..#.. ..#.. #...# ..#..
  #...# #.... #.#.# #.#.. ....# ..#.. #...# .#.#. #.#.# .#.#. ..#.. .#... #...# ..#..
  #...# #.... #..#. #..#. ....# ..#.. #...# .#.#. ##.## #...# ..#.. #.... #...# ..#..
  .###. #.... .##.# #...# ####. ..#.. .###. ..#.. #...# #...# ..#.. ##### .###. .###.

  .###. ####. ...#. ##### .###. ##### .###. .###. ..#.. ..... ..... ..... ..... .....
  #...# ....# ..##. #.... #.... ....# #...# #...# ..#.. ..#.. ..... ..... ..... .....
  ....# ....# .#.#. ####. #.... ...#. #...# #...# ..#.. ..#.. #...# ..... ..... .....
  ..##. .###. #..#. ....# ####. ..#.. .###. .#### ..#.. ##### .#.#. ..... ..... .....
  .#... ....# ##### ....# #...# ..#.. #...# ....# ..#.. ..#.. ..#.. ..... ..... .##..
  #.... ....# ...#. #...# #...# ..#.. #...# ....# ..... ..#.. .#.#. ..... .##.. ..#..
  ##### ####. ...#. .###. .###. ..#.. .###. .###. ..#.. ..... #...# ..... .##.. .#...
  """

const sheet: List<Text> = sheet_text.lines().map(line => "{line}")

pub fn text_width(text: Str, scale: Int = 1) -> Int { (text.size * letter_width - 1) * scale }

// `x` and `y` are the top left corner.
pub fn write(edit picture: Picture, text: Str, x: Int, y: Int, color: Color, scale: Int = 1) {
  for (across, down) in dots_of(text) {
    picture.box(x + across * scale, y + down * scale, scale, scale, color)
  }
}

// Centers the text on `x`, with an outline so that it can be read over anything.
pub fn announce(edit picture: Picture, text: Str, x: Int, y: Int, color: Color, scale: Int = 1) {
  left = x - text_width(text, scale) / 2
  for (across, down) in dots_of(text) {
    picture.box(left + across * scale - 1, y + down * scale - 1, scale + 2, scale + 2, :ink)
  }

  write(edit picture, text, left, y, color, scale)
}

fn dots_of(text: Str) -> List<(Int, Int)> {
  var dots = List<(Int, Int)>()
  for place, letter in text.bytes {
    index = letters.bytes.find(letter) else panic("the font lacks a letter")
    (left, top) =
      (index % letters_per_band * letter_width, index / letters_per_band * letter_height)
    for y in 0..letter_height - 1 {
      for x in 0..letter_width - 1 {
        if sheet[top + y][left + x] == '#' { dots.push((place * letter_width + x, y)) }
      }
    }
  }

  dots
}
