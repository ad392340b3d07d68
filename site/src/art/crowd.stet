// The guests: the one who is greeting him, the line behind, and the one who is leaving.
import ../rules/guests { Guest, guest_at }
import ../rules/night { Night }
import ../rules/visit { Visit, walk_time }
import ./backdrop { ground }
import ./costumes { costumes }
import ./motion { ease_out, mix, progress, wave }
import ./picture { Picture }
import ./shapes { Pose, Shape, block, draw }

pub const guest_x = 60

// This many fit in the widest picture.
const guests_in_view = 7

pub type Eyes = open | shut | smiling | startled

pub data Stance {
  x: F64,
  y: F64 = F64(ground),
  facing: F64 = -1.0,
  lean: F64 = 0.0,
  // This swings between -1 and 1 while the guest walks.
  stride: F64 = 0.0,
  eyes: Eyes = :open,
}

pub fn draw_crowd(edit picture: Picture, night: Night, clock: Int) {
  visit = night.visit
  if visit.number > 0 and not night.is_try {
    draw_guest(edit picture, guest_at(visit.number - 1), leaving_stance(visit))
  }

  for (guest, stance) in reverse line_of(night, clock) { draw_guest(edit picture, guest, stance) }
}

// The guest who is greeting him, and then those who are waiting. A try's guest is alone, and is
// there from the start.
pub fn line_of(night: Night, clock: Int) -> List<(Guest, Stance)> {
  visit = night.visit
  if night.is_try { return [(visit.guest(), greeting_stance(visit))] }
  List.filled_by(
    guests_in_view,
    place => (guest_at(visit.number + place), stance_at(place, visit, clock)),
  )
}

// Place 0 is in front of the kappa. Everyone steps up a place when a visit begins.
fn stance_at(place: Int, visit: Visit, clock: Int) -> Stance {
  x = mix(line_x(place + 1), line_x(place), progress(visit.age, walk_time))
  if visit.age < walk_time { return Stance { x, stride: wave(clock + 7 * place, 26) } }
  if place > 0 {
    return Stance { x, lean: 0.04 * wave(clock + 50 * place, 190) }
  }

  greeting_stance(visit)
}

fn line_x(place: Int) -> F64 {
  F64(if place == 0 { guest_x } else { guest_x + 26 + 46 * place })
}

fn leaving_stance(visit: Visit) -> Stance {
  Stance {
    x: F64(guest_x - 2 * visit.age),
    y: F64(ground) - 9.0 * progress(visit.age, 24),
    stride: wave(visit.age, 18),
  }
}

fn greeting_stance(visit: Visit) -> Stance {
  x = F64(guest_x)
  age = visit.stage_age
  lowest = if visit.guest() == :child { 0.5 } else { F64(visit.guest().depth - 10) / 23.0 }
  rising = lowest * (1.0 - ease_out(progress(age, 14)))
  hop = F64(ground) - 5.0 * max(wave(min(age, 40), 20), 0.0)
  match visit.stage {
    :arriving | :apology | :done => Stance { x }
    :signaling => Stance { x, lean: -0.2 * progress(age, visit.bow().warning()) }
    :bowing => Stance { x, lean: mix(-0.2, lowest, ease_out(progress(age, 8))), eyes: :shut }
    :pleased => Stance { x, y: hop, lean: rising, eyes: :smiling }
    :slighted => Stance { x, lean: rising, eyes: :startled }
    :turning_back => second_thoughts(age)
  }
}

// She shuffles a few steps away, and then comes back.
fn second_thoughts(age: Int) -> Stance {
  if age >= walk_time { return Stance { x: F64(guest_x) } }
  Stance {
    x: F64(guest_x + min(age, walk_time - age) / 2),
    facing: if age < walk_time / 2 { 1.0 } else { -1.0 },
    stride: wave(age, 20),
  }
}

pub fn draw_guest(edit picture: Picture, guest: Guest, stance: Stance) {
  is_out_of_view = stance.x.abs() > F64(picture.right() + 30)
  if is_out_of_view { return }

  costume = costumes[Int(guest)]
  feet = Pose { x: stance.x.round(), y: stance.y.round(), facing: stance.facing }
  legs = feet.joint((0, -stance.stride.abs()))
  hips = legs.joint((0, -costume.hip_height), costume.stoop + stance.lean)
  draw(edit picture, [sandal(4.0 + 3.0 * stance.stride), sandal(-4.0 - 3.0 * stance.stride)], feet)
  draw(edit picture, costume.legs, legs)
  draw(edit picture, costume.torso, hips)

  // A head stays level until the bow is well under way, since a slight tilt would blur its face.
  tilt = if stance.lean < 0.25 { -hips.lean } else { -costume.stoop }
  head = hips.joint(costume.neck, tilt)
  draw(edit picture, costume.head, head)
  draw(edit picture, eye(stance.eyes, 2) + eye(stance.eyes, 8), head)
}

fn sandal(x: F64) -> Shape { block(x - 2.0, -3, 6, 3, :gold).inked() }

fn eye(eyes: Eyes, x: F64) -> List<Shape> {
  match eyes {
    :open => [block(x - 1.0, -11, 2, 3, :ink)]
    :shut => [block(x - 2.0, -10, 4, 1.4, :ink)]
    :smiling => [
      block(x - 2.0, -10, 1, 1, :ink),
      block(x - 1.0, -11, 2, 1, :ink),
      block(x + 1.0, -10, 1, 1, :ink),
    ]
    :startled => [block(x - 1.0, -12, 2, 3, :cream).inked()]
  }
}
