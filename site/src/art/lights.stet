// The scenery that moves: the lanterns, the blossom above them, and the river.
import ./backdrop { horizon }
import ./motion { scatter, scatter_in, wave }
import ./picture { Color, Picture, pixel }
import ./shapes { Point, Pose, Shape, block, draw, oval, rod }

const lantern_spacing = 36

// The height of the rope that the lanterns hang from.
pub fn rope_at(x: Int) -> Int { 73 - x * x / 2200 }

pub fn draw_lanterns(edit picture: Picture, clock: Int) {
  for x in picture.left()..picture.right() { picture.dot(x, rope_at(x), :indigo) }

  for i in 0..19 {
    x = (i - 9) * lantern_spacing
    pose = Pose { x: F64(x), y: F64(rope_at(x)), lean: 0.1 * wave(clock + 23 * i, 210) }
    draw(edit picture, if i % 2 == 1 { red_lantern } else { gold_lantern }, pose)
  }
}

const red_lantern = lantern(:red, :gold)
const gold_lantern = lantern(:gold, :cream)

fn lantern(paper: Color, flame: Color) -> List<Shape> {
  [
    oval(0, 10, 6.5, 8, paper).inked(),
    oval(0, 10, 3, 5.5, flame),
    block(-4, 7, 8, 1, paper),
    block(-4, 12, 8, 1, paper),
    block(-3, 1, 6, 2, :indigo),
    block(-3, 17, 6, 2, :indigo),
    block(-0.5, 19, 1, 4, :red),
  ]
}

const twigs: List<(Point, Point)> = [
  ((-190, -4), (-140, 12)),
  ((-140, 12), (-92, 9)),
  ((-92, 9), (-40, 3)),
  ((-140, 12), (-104, 26)),
  ((-172, 2), (-206, 16)),
]

// A crape myrtle, which flowers all summer, is where the petals come from.
pub fn draw_blossom(edit picture: Picture, clock: Int) {
  draw(edit picture, twigs.map(((from, to)) => rod(from, to, 1.5, :indigo)))
  for flower in 0..130 {
    (from, to) = twigs[flower % twigs.size]
    along = scatter(flower, 5)
    sway = 0.7 * wave(clock + 3 * flower, 260)
    x = pixel(from.0 + (to.0 - from.0) * along + sway) + scatter_in(flower, 6, -4, 5)
    y = pixel(from.1 + (to.1 - from.1) * along) + scatter_in(flower, 7, -6, 7)
    picture.sparkle(x, y, 1, if flower < 40 { :red } else { :pink })
    if flower % 3 == 0 { picture.dot(x, y, :cream) }
  }
}

pub fn draw_river(edit picture: Picture, clock: Int) {
  for ripple in 0..70 {
    distance = scatter_in(ripple, 8, 2, 54)
    x = scatter_in(ripple, 9, -138, 320) + pixel(3.0 * wave(clock + 31 * ripple, 280))
    picture.box(x, horizon + distance, 4 + distance / 4, 1, :ink)
  }

  for boat in 0..9 {
    x = 330 - (boat * 53 + clock / (26 - boat)) % 472
    draw_floating_lantern(edit picture, x, horizon + 14 + boat * 7 % 27, clock + 17 * boat)
  }
}

fn draw_floating_lantern(edit picture: Picture, x: Int, y: Int, clock: Int) {
  picture.box(x, y - 4, 3, 4, :gold)
  picture.box(x + 1, y - 2, 1, 2, :cream)
  picture.box(x - 1, y, 5, 1, :ink)
  picture.box(x + pixel(wave(clock, 70)), y + 2, 3, 1, :red)
}
