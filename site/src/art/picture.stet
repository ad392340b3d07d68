// A grid of pixels that can hold only the eight colors. The browser's own shapes would blend at
// their edges, so everything is drawn here first.

pub table Color | r: u8 | g: u8 | b: u8 {
  ink           | 24    | 18    | 46
  indigo        | 58    | 54    | 122
  red           | 226   | 68    | 62
  pink          | 247   | 150   | 176
  gold          | 255   | 196   | 74
  cream         | 255   | 242   | 214
  green         | 98    | 186   | 94
  water         | 92    | 212   | 238
}

claim Color.all.size == 8

pub const height = 270

// A wider window shows more of the festival. So x counts from the middle, and y from the top.
pub type Picture { pub readonly width: Int, pub readonly pixels: List<Color> }

pub fn Picture.new(width: Int) -> Picture {
  Picture { width, pixels: List.filled(width * height, Color.ink) }
}

pub fn Picture.left(self) -> Int { -(@width / 2) }

pub fn Picture.right(self) -> Int { @left() + @width }

pub fn Picture.at(self, x: Int, y: Int) -> Color { @pixels[y * @width + x - @left()] }

// Whatever falls outside the picture is left out.
pub fn Picture.box(edit self, x: Int, y: Int, across: Int, down: Int, color: Color) {
  from = max(x - @left(), 0)
  to = min(x - @left() + across, @width)
  for row in max(y, 0)..min(y + down, height) {
    for column in from..to { @pixels[row * @width + column] = color }
  }
}

pub fn Picture.dot(edit self, x: Int, y: Int, color: Color) { @box(x, y, 1, 1, color) }

pub fn Picture.sparkle(edit self, x: Int, y: Int, reach: Int, color: Color) {
  @box(x - reach, y, 2 * reach + 1, 1, color)
  @box(x, y - reach, 1, 2 * reach + 1, color)
}

// Writes the pixels as a canvas wants them, in four bytes each.
pub fn Picture.write_rgba(self, edit bytes: [u8]) {
  claim every i in 0..@pixels.size { is_written(bytes, i, @pixels[i]) }

  for i, color in @pixels {
    bytes[4 * i] = color.r
    bytes[4 * i + 1] = color.g
    bytes[4 * i + 2] = color.b
    bytes[4 * i + 3] = 255
  }
}

spec fn is_written(bytes: [u8], i: Int, color: Color) -> Bool {
  4 * i + 3 < bytes.size
    and (bytes[4 * i], bytes[4 * i + 1], bytes[4 * i + 2]) == (color.r, color.g, color.b)
    and bytes[4 * i + 3] == 255
}

pub fn pixel(position: F64) -> Int { position.round().to_int_clamped(-9999, 9999) }

expect Set.of(Color.all.map(color => (color.r, color.g, color.b))).size == 8
