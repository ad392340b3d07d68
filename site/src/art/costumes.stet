// What each guest looks like.
import ../rules/guests { Guest }
import ./picture { Color }
import ./shapes { Point, Shape, block, dome, oval, polygon, rod }

// `legs` are measured from the ground, `torso` from the hips, and `head` from the neck. The eyes
// and the feet move, so they're added as the guest is drawn.
pub data Costume {
  hip_height: F64,
  neck: Point,
  stoop: F64 = 0.0,
  legs: List<Shape>,
  torso: List<Shape>,
  head: List<Shape>,
}

pub const costumes: List<Costume> = Guest.all.map(costume_of)

table costume_of(guest: Guest) -> Costume {
  :child       => child()
  :cook        => cook()
  :dancer      => dancer()
  :grandmother => grandmother()
  :fox         => fox()
  :monk        => monk()
  :wrestler    => wrestler()
  :mayor       => mayor()
}

fn child() -> Costume {
  Costume {
    hip_height: 14,
    neck: (0, -13),
    legs: skirt(14, 7, :pink) + flowers([(-3, -7), (4, -10)], :cream),
    torso: [oval(-9, -3, 4, 4.5, :gold).inked()] + kimono(13, 7, :pink, :gold),
    head: [oval(-10, -19, 4.5, 4.5, :ink), oval(-1, -11, 12, 11, :ink)]
      + face()
      + [dome(0, -14, 11, 8, :ink), oval(-8, -10, 3.5, 7, :ink), oval(-7, -17, 2, 2, :red)],
  }
}

fn cook() -> Costume {
  Costume {
    hip_height: 23,
    neck: (1, -23),
    legs: trousers(23, 4, :ink) + [block(0, -23, 12, 13, :cream).inked(), oval(6, -17, 3, 3, :red)],
    torso: kimono(23, 12, :red, :cream) + skewer(),
    head: [oval(-1, -13, 10.5, 10, :ink)] + face() + [
      dome(0, -17, 9, 6, :ink),
      rod((-11, -16), (-15, -21), 1.5, :red).inked(),
      rod((-9, -16), (9, -17), 1.8, :red).inked(),
    ],
  }
}

fn skewer() -> List<Shape> {
  [
    rod((8, -9), (17, -24), 0.6, :gold),
    oval(12, -16, 2.5, 2.5, :green).inked(),
    oval(14.5, -20, 2.5, 2.5, :cream).inked(),
    oval(17, -24, 2.5, 2.5, :pink).inked(),
  ]
}

fn dancer() -> Costume {
  fan = [oval(-13, -13, 6, 6, :cream).inked(), oval(-13, -13, 3, 3, :red)]
  Costume {
    hip_height: 30,
    neck: (0, -21),
    legs: skirt(30, 8, :pink) + flowers([(-4, -8), (4, -13), (-3, -19), (4, -25)], :red),
    torso: fan + kimono(21, 8, :cream, :red),
    head: [oval(-9, -7, 5, 5, :ink)] + face() + [
      rod((-5, -14), (-1, -1), 0.8, :red),
      polygon([(-19, -7), (-8, -23), (6, -29), (19, -27), (15, -16)], :gold).inked(),
      rod((-12, -12), (15, -20), 0.6, :red),
    ],
  }
}

fn grandmother() -> Costume {
  bun = [rod((-15, -20), (-1, -27), 0.7, :red), oval(-7, -22, 5, 4.5, :cream).inked()]
  spectacles = [oval(2, -10, 2.5, 2.5, :cream).inked(), oval(8, -10, 2.5, 2.5, :cream).inked()]
  Costume {
    hip_height: 19,
    neck: (2, -16),
    stoop: 0.3,
    legs: skirt(19, 9, :green)
      + flowers([(-4, -7), (3, -12)], :cream)
      + [rod((17, -22), (17, -1), 1, :gold).inked(), rod((13, -23), (17, -23), 1, :gold)],
    torso: [block(-14, -9, 7, 9, :pink).inked()] + kimono(17, 9, :green, :pink),
    head: bun + face() + spectacles + [
      oval(-8, -11, 3, 6, :cream).inked(),
      dome(0, -15, 10.5, 7, :cream).inked(),
      rod((-5, -19), (0, -17), 0.5, :indigo),
      rod((0, -20), (6, -17), 0.5, :indigo),
    ],
  }
}

fn fox() -> Costume {
  tail = [
    polygon([(-25, -30), (-24, -44), (-14, -34)], :cream).inked(),
    rod((-10, -16), (-19, -28), 6.5, :gold).inked(),
  ]
  Costume {
    hip_height: 25,
    neck: (0, -19),
    legs: tail + skirt(25, 9, :red),
    torso: kimono(19, 8, :cream, :red),
    head: fox_ear(5) + fox_ear(-5) + [
      oval(1, -9, 11, 9, :gold).inked(),
      polygon([(6, -8), (19, -7), (17, -3), (6, -1)], :cream).inked(),
      dome(2, -6, 9, -5.5, :cream),
      oval(18, -7, 2, 1.5, :ink),
      rod((-5, -8), (-1, -6), 0.6, :red),
    ],
  }
}

fn fox_ear(x: F64) -> List<Shape> {
  [
    polygon([(x - 4.5, -14), (x - 1.0, -29), (x + 5.0, -15)], :gold).inked(),
    polygon([(x - 2.0, -16), (x - 0.5, -24), (x + 2.5, -16)], :red),
  ]
}

fn monk() -> Costume {
  beads =
    [(2.0, -23.0), (5.0, -20.0), (7.0, -17.0)].map(((x, y)) => oval(x, y, 1.5, 1.5, :red).inked())
  Costume {
    hip_height: 31,
    neck: (0, -24),
    legs: skirt(31, 10, :gold) + [polygon([(-10, -31), (10, -31), (10, -24), (-10, -12)], :red)],
    torso: kimono(24, 10, :gold, :red) + beads,
    head: face() + [
      oval(-6, -7, 1.5, 3, :cream).inked(),
      block(0, -14, 4, 1, :ink),
      block(6, -14, 4, 1, :ink),
      rod((-5, -16), (-2, -18), 0.7, :gold),
    ],
  }
}

fn wrestler() -> Costume {
  apron = [
    block(3, -22, 15, 16, :red).inked(),
    block(3, -9, 15, 3, :gold),
    oval(11, -15, 3, 3, :gold),
  ]
  Costume {
    hip_height: 24,
    neck: (3, -28),
    legs: trousers(24, 7, :cream) + apron,
    torso: [
      oval(1, -13, 20, 19, :cream).inked(),
      rod((-14, 0), (15, 0), 4, :red).inked(),
      rod((-6, -22), (-2, -8), 5.5, :cream).inked(),
      oval(-5, -24, 6, 5, :cream),
      rod((8, -18), (16, -19), 0.5, :pink),
      block(15, -9, 2, 2, :pink),
    ],
    head: [rod((-4, -24), (3, -25), 2.2, :ink), oval(-1, -12, 11, 10, :ink)]
      + face()
      + [dome(0, -16, 9, 5, :ink), oval(-8, -12, 2.5, 5, :ink)],
  }
}

fn mayor() -> Costume {
  Costume {
    hip_height: 26,
    neck: (1, -25),
    legs: [polygon([(-12, -28), (-3, -28), (-15, -9)], :cream).inked()] + trousers(26, 4, :cream),
    torso: [
      oval(1, -11, 13, 16, :cream).inked(),
      rod((-3, -22), (10, -3), 2.5, :red),
      oval(9, -17, 3, 3, :gold).inked(),
      rod((-4, -19), (-4, -4), 3, :cream).inked(),
    ],
    head: face() + [
      oval(-7, -11, 2.5, 5, :ink),
      dome(3, -3, 4.5, 3.5, :ink),
      dome(10, -3, 4.5, 3.5, :ink),
      block(-7, -33, 15, 16, :red).inked(),
      block(-7, -22, 15, 3, :gold),
      block(-12, -18, 25, 2, :red).inked(),
    ],
  }
}

fn face() -> List<Shape> {
  [oval(1, -10, 10, 10, :cream).inked(), oval(-1, -6, 2, 1.5, :pink), block(5, -5, 3, 1, :red)]
}

fn skirt(length: F64, girth: F64, color: Color) -> List<Shape> {
  [
    polygon([(-girth, -length), (girth, -length), (girth + 1.0, -3), (-girth - 1.0, -3)], color)
      .inked(),
    rod((girth - 4.0, -length), (girth - 2.0, -4), 0.5, :ink),
  ]
}

fn trousers(length: F64, girth: F64, color: Color) -> List<Shape> {
  [girth, -girth].map(x => rod((x, girth - length), (x, -girth - 1.0), girth, color).inked())
}

fn kimono(length: F64, girth: F64, color: Color, sash: Color) -> List<Shape> {
  [
    rod((0, girth - length - 1.0), (0, 3.0 - girth), girth, color).inked(),
    block(-girth, -5, 2.0 * girth, 6, sash).inked(),
    oval(7, -0.4 * length, 2.5, 2.5, :cream).inked(),
    polygon([(-4, 4.0 - length), (0, 4.0 - length), (5, -0.5 * length), (4, -2), (-4, -4)], color)
      .inked(),
    block(-5, 3.0 - length, 7, 2, color),
  ]
}

fn flowers(places: [Point], color: Color) -> List<Shape> {
  places.flat_map(((x, y)) => [block(x - 1.0, y, 3, 1, color), block(x, y - 1.0, 1, 3, color)])
}
