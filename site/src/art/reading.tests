// Ways for a test to read a picture back.
import json
import ./font { text_width, write }
import ./picture { Color, Picture }

pub data Area { x: Int, y: Int, across: Int, down: Int }

// The middle of each of a signal's lamps, worked out by hand. test/stalls.py reads them too.
const lamp_file: Str = embed "lamp_places.json"
pub const lamp_places = json.try_decode<List<(Int, Int)>>(lamp_file) else panic("that isn't JSON")

// A line for each row, with a dot for ink and otherwise the first letter of the color.
pub fn sketch(picture: Picture, area: Area) -> List<Text> {
  List.filled_by(area.down, row => {
    colors = List.filled_by(area.across, column => picture.at(area.x + column, area.y + row))
    colors.map(color => if color == :ink { "." } else { color.name.first_bytes(1) }).join("")
  })
}

// The pixels that have this color, from top to bottom.
pub fn spots(picture: Picture, area: Area, color: Color) -> List<(Int, Int)> {
  var found = List<(Int, Int)>()
  for y in area.y..area.y + area.down {
    for x in area.x..area.x + area.across {
      if picture.at(x, y) == color { found.push((x, y)) }
    }
  }

  found
}

// Whether this text is in the picture, in this color, with no other letter touching it.
pub fn shows(picture: Picture, text: Str, color: Color, scale: Int = 1) -> Bool {
  var sample = Picture(640)
  write(edit sample, text, 4, 0, :cream, scale)
  frame = Area { x: 0, y: 0, across: text_width(text, scale) + 8, down: 7 * scale }
  dots = spots(sample, frame, :cream)
  for y in 0..=270 - frame.down {
    for x in picture.left()..=picture.right() - frame.across {
      if dots.all(dot => picture.at(x + dot.0, y + dot.1) == color)
          and spots(picture, Area { ..frame, x, y }, color).size == dots.size {
        return true
      }
    }
  }

  false
}

expect not shows(Picture(216), "BOW", :ink)
