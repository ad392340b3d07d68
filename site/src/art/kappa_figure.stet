// The kappa himself.
import ../rules/kappa { brim, full_bend }
import ../rules/night { Night }
import ./backdrop { ground }
import ./motion { ease_out, progress }
import ./picture { Picture }
import ./shapes { Point, Pose, Shape, block, dome, draw, oval, polygon, rod }

pub const kappa_x = -54

const feet = Pose { x: F64(kappa_x), y: F64(ground) }

pub data Posture { hips: Pose, head: Pose, dish: Pose }

// Up to the brim, he crouches and keeps his head level. After that he bows from the hips.
pub fn posture_at(bend: Int) -> Posture {
  dip = ease_out(progress(bend, brim))
  bow = progress(bend - brim, full_bend - brim).sqrt()
  hips = feet.joint((-2.0 - 5.0 * dip, -21.0 + 9.0 * dip - 7.0 * bow), 0.4 * dip + 0.95 * bow)
  head = hips.joint((2, -24), -0.3 * dip + 0.35 * bow)
  Posture { hips, head, dish: head.joint((0, -27)) }
}

type Mood = calm | watchful | serene | delighted | flustered

fn mood_of(night: Night) -> Mood {
  if night.water.is_dry() { return :serene }
  if night.visit.stage is :slighted | :apology or not night.water.spilled.is_empty() {
    return :flustered
  }

  if night.kappa.is_tipped() { return :serene }
  if night.visit.stage == :pleased { return :delighted }
  if not night.water.tossed.is_empty() { return :watchful }
  is_blinking = night.now % 200 > 192
  if is_blinking { :serene } else { :calm }
}

// Without his water he has no strength, and sinks to his knees.
pub fn posture_of(night: Night) -> Posture {
  posture_at(if night.water.is_dry() { brim + 1 } else { night.kappa.bend })
}

pub fn draw_kappa(edit picture: Picture, night: Night) {
  posture = posture_of(night)
  hip = (posture.hips.x - feet.x, posture.hips.y - feet.y)
  draw(edit picture, leg(hip, 5) + leg(hip, -5), feet)
  draw(edit picture, body, posture.hips)
  draw(edit picture, arm, posture.hips.joint((-1, -17), arm_swing(night)))
  draw(edit picture, face + eyes(mood_of(night)) + beak, posture.head)
  draw(edit picture, dish, posture.dish)
}

// He throws an arm out for balance when he's waiting for a catch.
fn arm_swing(night: Night) -> F64 {
  if night.kappa.bend > 0 or night.water.tossed.is_empty() {
    -0.9 * progress(night.kappa.bend, full_bend)
  } else {
    -1.3
  }
}

fn leg(hip: Point, side: F64) -> List<Shape> {
  knee = (side + (hip.1 + 21.0) * 0.7, -8.0)
  [
    rod((hip.0 + side, hip.1 + 2.0), knee, 4, :green).inked(),
    rod(knee, (side - 1.0, -3), 3, :green).inked(),
    oval(knee.0 - 0.5, knee.1 - 1.5, 3, 3.5, :green),
    dome(side + 2.0, 1, 7, 4, :green).inked(),
  ]
}

const body: List<Shape> = [
  oval(-9, -9, 13, 17, :gold).inked(),
  oval(-11, -9, 10, 14, :green).inked(),
  rod((-15, -15), (-15, -4), 0.6, :ink),
  rod((-15, -15), (-20, -17), 0.6, :ink),
  rod((-15, -4), (-20, -1), 0.6, :ink),
  rod((-15, -15), (-9, -19), 0.6, :ink),
  rod((-15, -4), (-9, 1), 0.6, :ink),
  oval(-4, -9, 6, 17, :gold).inked(),
  oval(3, -8, 10.5, 15, :green).inked(),
  oval(7.5, -7, 5.5, 11, :cream),
  block(4, -10, 9, 1, :gold),
  block(4, -5, 9, 1, :gold),
  block(4, 0, 7, 1, :gold),
  polygon([(-5, -25), (12, -25), (12, -19), (8, -14), (-4, -20)], :red).inked(),
]

const arm: List<Shape> = [
  oval(0, 14, 3.5, 3.5, :green).inked(),
  rod((0, 1), (0, 11), 2.6, :green).inked(),
  oval(0, 14, 3, 3, :green),
]

const face: List<Shape> = [
  oval(0, -12, 17.5, 14, :green).inked(),
  oval(-6, -6, 3, 2, :pink),
  polygon([(-17, -26), (-9, -24), (-23, -14)], :ink),
  polygon([(-18, -23), (-8, -23), (-16, -10)], :ink),
  polygon([(-12, -23), (-3, -23), (-9, -13)], :ink),
  polygon([(-6, -23), (2, -23), (-3, -16)], :ink),
  polygon([(9, -24), (17, -26), (22, -16)], :ink),
]

const beak: List<Shape> = [
  dome(10, -4, 8, -3.5, :gold).inked(),
  dome(11, -4, 11, 4.5, :gold).inked(),
  block(12, -7, 1, 1, :red),
  block(15, -7, 1, 1, :red),
]

const dish: List<Shape> = [
  oval(0, 0, 19, 6.5, :cream).inked(),
  oval(0, -0.5, 16.5, 4.5, :gold),
  oval(0, 0.5, 15, 3.5, :cream),
]

fn eyes(mood: Mood) -> List<Shape> { eye(mood, 2) + eye(mood, 12) }

fn eye(mood: Mood, x: F64) -> List<Shape> {
  white = oval(x, -13.5, 4, 4.5, :cream).inked()
  match mood {
    :calm => [white, oval(x + 1.5, -13, 2.5, 3, :ink), block(x + 1.0, -15, 1, 1, :cream)]
    :watchful => [white, oval(x + 0.5, -15.5, 2.5, 2.5, :ink)]
    :flustered => [white, block(x, -14, 2, 2, :ink)]
    :serene => [dome(x, -14, 4, -4, :ink), dome(x, -14, 3, -2, :green)]
    :delighted => [dome(x, -11, 4, 5, :ink), dome(x, -11, 2.5, 3, :green)]
  }
}
