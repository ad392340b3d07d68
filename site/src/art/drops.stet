// The water, wherever the rules say that each drop is.
import ../rules/night { Night }
import ../rules/toss { Toss }
import ../rules/water { Spilled, Tossed, all_drops, fall_time }
import ./backdrop { ground }
import ./kappa_figure { kappa_x, posture_at, posture_of }
import ./motion { mix, progress, scatter, wave }
import ./picture { Color, Picture, pixel }
import ./shapes { Point, block, draw, oval }

// Every toss comes back to where the dish is when he's upright.
const home = posture_at(0).dish

pub fn peak_of(toss: Toss) -> Int { pixel(home.y) - toss.height() }

pub fn flight_position(drop: Tossed, now: Int) -> Point {
  flown = progress(now - drop.left_at, drop.lands_at - drop.left_at)

  // A higher exponent flattens the top of the curve, which makes a high toss hang there.
  lift = 1.0 - (2.0 * flown - 1.0).abs().powi(if drop.toss.is_high() { 3 } else { 2 })
  height = F64(drop.toss.height())
  swirl = F64(drop.rank) * 2.4 + 3.0 * flown
  spread = (12.0 + height / 5.5) * progress(drop.rank, all_drops).sqrt()
  start = posture_at(drop.bend).dish
  (
    mix(start.x, home.x, flown) + lift.sqrt() * spread * swirl.cos(),
    mix(start.y, home.y, flown) - lift * (height + 0.35 * spread * swirl.sin()),
  )
}

fn fall_position(drop: Spilled, now: Int) -> Point {
  fallen = 1.0 - progress(drop.lands_at - now, fall_time)
  chance = scatter(drop.lands_at, 20)
  (start, drift) = match drop.mishap {
    :missed => ((home.x, home.y), 50.0 * chance - 25.0)
    :poured(bend) => (posture_at(bend).dish.place((18, -2)), 8.0 * chance - 4.0)
  }

  (start.0 + drift * fallen, mix(start.1, F64(ground + 2), fallen * (0.4 + 0.6 * fallen)))
}

pub fn draw_airborne_water(edit picture: Picture, night: Night, glint: Color) {
  // Every drop in the air is drawn, with its glint.
  claim draw_drop.calls.size == night.water.in_air()
  claim before draw_drop(_, _, _, color) { color == glint }

  for drop in night.water.spilled {
    draw_drop(edit picture, fall_position(drop, night.now), 3, glint)
  }

  for drop in night.water.tossed {
    (x, y) = flight_position(drop, night.now)
    draw_drop(edit picture, (x, y), 5 - drop.rank % 3, glint)
    if (drop.rank + night.now / 6) % 15 == 0 {
      picture.sparkle(pixel(x), pixel(y) - 1, 3, glint)
      picture.sparkle(pixel(x), pixel(y) - 1, 1, :cream)
    }
  }
}

fn draw_drop(edit picture: Picture, center: Point, size: Int, glint: Color) {
  (x, y) = (pixel(center.0) - size / 2, pixel(center.1) - size / 2)
  picture.box(x + 1, y, size - 2, size, :water)
  picture.box(x, y + 1, size, size - 2, :water)
  picture.dot(x + size - 2, y + 1, glint)
}

// The pool's area is in proportion to its drops, and so is the puddle's.
pub fn draw_pool(edit picture: Picture, night: Night) {
  if night.water.in_dish == 0 { return }
  size = progress(night.water.in_dish, all_drops).sqrt()
  shine = block(size * (4.0 * wave(night.now, 150) - 6.0), -3.0 * size, 6.0 * size, size, :cream)
  draw(
    edit picture,
    [oval(0, -0.5, 17.0 * size, 5.0 * size, :water), shine],
    posture_of(night).dish,
  )
}

pub fn draw_puddle(edit picture: Picture, drops: Int) {
  size = progress(drops, all_drops).sqrt()
  (x, y) = (F64(kappa_x + 24), F64(ground) + 3.5)
  draw(edit picture, [
    oval(x - 10.0 * size, y, 42.0 * size, 4.5 * size, :water),
    oval(x + 22.0 * size, y - 3.0 * size, 24.0 * size, 3.5 * size, :water),
    block(x, y, 12.0 * size, size, :cream),
  ])
}
