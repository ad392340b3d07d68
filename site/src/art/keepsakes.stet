// The goldfish and the petals, from where they start to their place in the dish.
import math { tau }
import ../rules/game { Game }
import ../rules/gifts { Balloon, Ride, petals_per_toss }
import ../rules/night { Night }
import ./backdrop { ground }
import ./crowd { guest_x, line_of }
import ./drops { flight_position }
import ./kappa_figure { kappa_x, posture_of }
import ./motion { ease_out, mix, progress, scatter, wave }
import ./picture { Picture }
import ./shapes { Point, Pose, Shape, block, dome, draw, oval, polygon }

// A balloon takes less time to rise than any high toss does, so it's there when the water arrives.
const balloon_rise_time = 80

// Any more than these would hide the water.
const most_large_goldfish = 2
const most_petals_shown = 6

const balloon: List<Shape> = [
  block(0, -24, 1, 18, :cream),
  oval(0.5, -32, 7, 8.5, :red).inked(),
  block(-3, -37, 2, 4, :cream),
]

const bag: List<Shape> = [
  polygon([(0.5, -12), (6, -3), (-5, -3)], :cream),
  oval(0.5, 0, 8, 6.5, :cream).inked(),
]

const small_goldfish: List<Shape> = [
  block(-3, -2, 1, 3, :red),
  block(-2, -1, 5, 1, :red),
  block(-1, -2, 3, 1, :red),
  block(-1, 0, 3, 1, :gold),
  block(1, -1, 1, 1, :ink),
]

const bowl: List<Shape> = [dome(0, -7, 19, -17, :cream).inked(), dome(0, -5, 17, -13, :water)]

// The balloons that children are holding, and those that have got away.
pub fn draw_balloons(edit picture: Picture, game: Game, clock: Int) {
  for place, (guest, stance) in line_of(game.night, clock) {
    has_let_go = place == 0 and game.night.visit.bows_made > 0
    if guest == :child and not has_let_go {
      draw_balloon(edit picture, hand_of_child_at(stance.x), clock)
    }
  }

  for adrift in game.gifts.balloons {
    draw_balloon(edit picture, bag_position(adrift, game.night.now), clock)
  }
}

fn hand_of_child_at(x: F64) -> Point { (x - 19.0, F64(ground - 14)) }

fn bag_position(adrift: Balloon, now: Int) -> Point {
  perch = (F64(kappa_x) + 36.0 * scatter(adrift.let_go_at, 30) - 18.0, 44.0 + wave(now, 140))
  between(
    hand_of_child_at(F64(guest_x)),
    perch,
    ease_out(progress(now - adrift.let_go_at, balloon_rise_time)),
  )
}

fn draw_balloon(edit picture: Picture, bag_at: Point, clock: Int) {
  draw(edit picture, balloon + bag + goldfish(clock), pose_at(bag_at))
}

// The gifts that are on their way down, and those that he has.
pub fn draw_keepsakes(edit picture: Picture, game: Game, clock: Int) {
  // Every goldfish that he has is drawn.
  claim draw_swimmer.calls.size == game.gifts.goldfish

  for ride in game.gifts.rides { draw_ride(edit picture, ride, game.night.now) }

  home = home_of(game.night)
  if game.night.water.is_dry() {
    if game.gifts.goldfish == 0 { return }
    draw(edit picture, bowl, home)
  }

  draw_petals(edit picture, min(game.gifts.petals, most_petals_shown), home, clock)
  for number in 0..game.gifts.goldfish {
    draw_swimmer(edit picture, number, game.gifts.goldfish, home, clock)
  }
}

// In a crowded dish they're drawn small, and swim nearer the rim, so that the water still shows.
fn draw_swimmer(edit picture: Picture, number: Int, count: Int, home: Pose, clock: Int) {
  (figure, across, down) = if count > most_large_goldfish {
    (small_goldfish, 13.0, 3.0)
  } else {
    (goldfish(clock + 7 * number), 10.0, 1.5)
  }

  turn = F64(clock) / 40.0 + tau * progress(number, count)
  place = home.joint((across * turn.cos(), down * turn.sin() - 0.5))
  facing = if turn.sin() > 0.0 { -1.0 } else { 1.0 }
  draw(edit picture, figure, Pose { ..place, facing })
}

// They go up with the water when it's tossed. When the dish is dry, somebody fetches them a bowl.
fn home_of(night: Night) -> Pose {
  if night.water.is_dry() { return pose_at((F64(kappa_x - 33), F64(ground - 9))) }
  leading =
    night.water.tossed.first_where(drop => drop.rank == 0) else return posture_of(night).dish
  pose_at(flight_position(leading, night.now))
}

fn draw_ride(edit picture: Picture, ride: Ride, now: Int) {
  water = flight_position(ride.drop, now)
  since_peak = now - (ride.drop.left_at + ride.drop.toss.air_time() / 2)
  match ride.gift {
    :petals => {
      place = between((F64(kappa_x), 6.0), water, progress(since_peak + 30, 60))
      draw_petals(edit picture, petals_per_toss, pose_at(place), 4 * now)
    }
    :goldfish(adrift) if since_peak < 0 =>
      draw_balloon(edit picture, bag_position(adrift, now), now)
    :goldfish(adrift) => {
      (x, y) = bag_position(adrift, now)
      draw(edit picture, balloon, pose_at((x, y - F64(since_peak))))
      draw(
        edit picture,
        goldfish(2 * now),
        pose_at(between((x, y), water, progress(since_peak, 30))),
      )
    }
  }
}

fn draw_petals(edit picture: Picture, count: Int, center: Pose, clock: Int) {
  for i in 0..count {
    turn = F64(clock) / 110.0 + 2.4 * F64(i)
    petal = [oval(0, 0, 2.5, 1.6, :pink), block(1, 0, 1, 1, :red)]
    draw(edit picture, petal, center.joint((13.0 * turn.cos(), 3.0 * turn.sin() - 0.5)))
  }
}

fn goldfish(clock: Int) -> List<Shape> {
  flick = wave(clock, 24)
  [
    polygon([(-1, 0), (-6, flick - 3.0), (-6, flick + 3.0)], :red),
    oval(2, 0, 4, 2.8, :red),
    block(0, 1, 4, 1, :gold),
    block(3, -1, 1, 1, :ink),
  ]
}

fn between(from: Point, to: Point, share: F64) -> Point {
  (mix(from.0, to.0, share), mix(from.1, to.1, share))
}

fn pose_at(point: Point) -> Pose { Pose {}.joint(point) }
