// Ways for a test to read a picture back.
import ./picture { Color, Picture }

pub data Area { x: Int, y: Int, across: Int, down: Int }

// A line for each row, with a dot for ink and otherwise the first letter of the color.
pub fn sketch(picture: Picture, area: Area) -> List<Text> {
  List.filled_by(area.down, row => {
    colors = List.filled_by(area.across, column => picture.at(area.x + column, area.y + row))
    colors.map(color => if color == :ink { "." } else { color.name.first_bytes(1) }).join("")
  })
}

// The pixels that have this color, from top to bottom.
pub fn spots(picture: Picture, area: Area, color: Color) -> List<(Int, Int)> {
  var found = List<(Int, Int)>()
  for y in area.y..area.y + area.down {
    for x in area.x..area.x + area.across {
      if picture.at(x, y) == color { found.push((x, y)) }
    }
  }

  found
}
