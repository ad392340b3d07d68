// The parts of the riverside that never move. They're drawn once for each width of window.
import ./motion { scatter_in }
import ./picture { Color, Picture, pixel }
import ./shapes { Pose, Shape, block, dome, draw, oval, polygon, rod }

pub const horizon = 152
pub const ground = 242
const deck = 226

pub fn backdrop(width: Int) -> Picture {
  var picture = Picture(width)
  draw_sky(edit picture)
  draw_far_bank(edit picture)
  draw_deck(edit picture)
  draw(edit picture, stall(:red) + masks(), Pose { x: -186.0, y: F64(deck + 3) })
  draw(edit picture, stall(:green) + candy_apples(), Pose { x: -284.0, y: F64(deck + 3) })
  picture
}

fn draw_sky(edit picture: Picture) {
  for star in 0..110 {
    color: Color = if star % 4 == 0 { :cream } else { :indigo }
    picture.dot(scatter_in(star, 1, -320, 320), scatter_in(star, 2, 0, 100), color)
  }

  // As in a woodblock print, the glow fades by thinning out into lines.
  for (y, thickness) in [(88, 1), (96, 1), (102, 2), (107, 3), (112, 4), (117, deck - 117)] {
    picture.box(picture.left(), y, picture.width, thickness, :indigo)
  }

  draw(edit picture, moon(), Pose { x: 138.0, y: 30.0 })
}

fn moon() -> List<Shape> {
  [
    oval(0, 0, 15, 15, :gold),
    oval(-1.5, -1, 13.5, 13.5, :cream),
    rod((-4, 8), (30, 8), 2, :indigo),
    rod((-26, 12), (12, 12), 2, :indigo),
  ]
}

fn hill_top(x: Int) -> Int {
  pixel(136.0 + 7.0 * (F64(x) / 47.0 + 2.4).sin() + 3.0 * (F64(x) / 19.0).sin())
}

fn draw_far_bank(edit picture: Picture) {
  for x in picture.left()..picture.right() {
    picture.box(x, hill_top(x), 1, horizon - hill_top(x), :ink)
  }

  for window in 0..70 {
    color: Color = if window % 5 == 0 { :red } else { :gold }
    (x, y) = (scatter_in(window, 3, -320, 320), scatter_in(window, 4, horizon - 6, horizon - 1))
    picture.box(x, y, 1 + window % 2, 1, color)
  }

  draw(edit picture, pagoda(), Pose { x: 186.0, y: F64(hill_top(186) + 2) })
  draw(edit picture, shrine_gate(), Pose { x: 0.0, y: F64(horizon + 5) })
}

fn pagoda() -> List<Shape> {
  [block(0, -33, 1, 9, :ink)]
    + [0.0, 1.0, 2.0].flat_map(floor => pagoda_floor(-8.0 * floor, 13.0 - 2.0 * floor))
}

fn pagoda_floor(y: F64, eaves: F64) -> List<Shape> {
  [
    block(5.5 - eaves, y - 6.0, 2.0 * eaves - 10.0, 7, :ink),
    polygon([(0.5 - eaves, y - 5.0), (0.5, y - 10.0), (0.5 + eaves, y - 5.0)], :ink),
    block(-1, y - 4.0, 3, 2, :gold),
  ]
}

fn shrine_gate() -> List<Shape> {
  [
    block(-9, -20, 2, 20, :red).inked(),
    block(7, -20, 2, 20, :red).inked(),
    block(-12, -16, 24, 2, :red),
    polygon([(-16, -23), (16, -23), (12, -20), (-12, -20)], :red).inked(),
    block(-1, -20, 2, 4, :red),
    block(-10, 2, 4, 1, :red),
    block(6, 2, 4, 1, :red),
    block(-9, 5, 2, 1, :red),
    block(7, 5, 2, 1, :red),
  ]
}

fn draw_deck(edit picture: Picture) {
  (left, width) = (picture.left(), picture.width)
  draw(edit picture, [block(F64(left), F64(deck - 11), F64(width), 2, :red).inked()])
  post = [block(-2, -15, 4, 15, :red).inked(), dome(0, -16, 2.5, 4, :gold).inked()]
  for x in -322..=322 by 46 {
    draw(edit picture, post, Pose { x: F64(x + 23), y: F64(deck) })
  }

  picture.box(left, deck, width, 2, :ink)
  for plank, (y, thickness) in [(deck + 2, 5), (deck + 8, 7), (deck + 16, 9)] {
    picture.box(left, y, width, thickness, :indigo)
    for x in -400..400 by 90 { picture.box(x + 33 * plank, y, 1, thickness, :ink) }
  }
}

fn stall(awning: Color) -> List<Shape> {
  var shapes: List<Shape> = [
    block(-38, -72, 76, 48, :gold).inked(),
    block(-40, -72, 3, 72, :red).inked(),
    block(37, -72, 3, 72, :red).inked(),
    block(-38, -22, 76, 22, :ink),
    block(-34, -21, 68, 14, :indigo),
    oval(0, -14, 5, 5, :cream),
    oval(0, -14, 3, 3, awning),
    block(-42, -25, 84, 3, :cream).inked(),
    polygon([(-36, -90), (36, -90), (45, -73), (-45, -73)], :ink).inked(),
  ]

  for stripe in 0..9 {
    x = 10.0 * F64(stripe) - 45.0
    color = if stripe % 2 == 0 { awning } else { Color.cream }
    shapes.push(dome(x + 5.0, -72, 5, -6, color).inked())
    shapes.push(polygon([(0.8 * x, -90), (0.8 * x + 8.0, -90), (x + 10.0, -73), (x, -73)], color))
  }

  shapes
}

fn masks() -> List<Shape> {
  mask(-25, :cream) + mask(-8, :red) + mask(9, :green) + mask(26, :pink)
}

fn mask(x: F64, color: Color) -> List<Shape> {
  [
    oval(x, -58, 5, 6, color).inked(),
    block(x - 3.0, -60, 2, 2, :ink),
    block(x + 1.0, -60, 2, 2, :ink),
    block(x - 1.0, -55, 2, 1, :ink),
  ]
}

fn candy_apples() -> List<Shape> {
  var shapes = List<Shape>()
  for x in -27..=27 by 11 {
    shapes.push(block(F64(x), -44, 1, 18, :ink))
    shapes.push(oval(F64(x) + 0.5, -48, 4, 4, :red).inked())
    shapes.push(block(F64(x) - 1.0, -50, 1, 2, :cream))
  }

  shapes
}
