// A tanuki minds the mask stall with his cat, and cheers whenever a bow is returned.
import ../rules/visit { Visit, pause_time }
import ./crowd { guest_x }
import ./motion { ease_out, progress, scatter, wave }
import ./picture { Color, Picture, pixel }
import ./shapes { Pose, Shape, block, dome, draw, oval, polygon, rod }

const counter = Pose { x: -186.0, y: 203.0 }

const tanuki: List<Shape> = [
  oval(-8, -20, 3.5, 3.5, :ink),
  oval(8, -20, 3.5, 3.5, :ink),
  oval(0, -11, 12, 10, :red).inked(),
  dome(1, -6, 7, -4.5, :cream),
  oval(1, -7, 4.5, 3.5, :cream),
  oval(-5, -11, 4, 3, :ink),
  oval(7, -11, 4, 3, :ink),
  block(-4, -12, 2, 2, :cream),
  block(6, -12, 2, 2, :cream),
  block(0, -8, 3, 2, :ink),
  polygon([(-3, -20), (-1, -25), (4, -26), (3, -21)], :green).inked(),
]

const cat: List<Shape> = [
  dome(0, 0, 6, 10, :cream).inked(),
  polygon([(-5, -13), (-4, -20), (0, -14)], :cream).inked(),
  polygon([(2, -14), (6, -20), (7, -13)], :red).inked(),
  oval(1, -11, 6, 4.5, :cream).inked(),
  block(-2, -12, 1, 2, :ink),
  block(4, -12, 1, 2, :ink),
  block(1, -10, 1, 1, :red),
  block(-3, -6, 7, 1, :red),
]

pub fn draw_onlookers(edit picture: Picture, visit: Visit, clock: Int) {
  is_cheering = visit.stage == :pleased
  paw_height = if is_cheering { 15.0 + 3.0 * wave(clock, 12) } else { 2.0 }
  paws = [-14.0, 14.0].map(x => rod((0.7 * x, -3), (x, -paw_height), 2.5, :red).inked())
  draw(edit picture, paws + [dome(0, 0, 11, 7, :red).inked()] + tanuki, counter.joint((-12, 0)))

  tail = rod((-4, -2), (-9.0 + 2.0 * wave(clock, 110), -9), 1.2, :cream).inked()
  draw(edit picture, [tail] + cat, counter.joint((25, 0)))
}

const confetti_colors: List<Color> = [:gold, :pink, :cream, :green]

// The more important the guest, the more confetti there is.
pub fn draw_confetti(edit picture: Picture, visit: Visit) {
  if visit.stage != :pleased { return }
  flown = progress(visit.stage_age, pause_time)
  for piece in 0..8 + visit.guest().worth / 2 {
    if flown > 0.6 + 0.4 * scatter(piece, 40) { continue }
    angle = 2.4 * F64(piece)
    reach = (30.0 + 40.0 * scatter(piece, 41)) * ease_out(flown)
    x = F64(guest_x) + 1.3 * reach * angle.cos()
    y = 122.0 + 0.8 * reach * angle.sin() + 14.0 * flown * flown
    picture.sparkle(
      pixel(x),
      pixel(y),
      1 + piece % 3 / 2,
      confetti_colors[piece % confetti_colors.size],
    )
  }
}
