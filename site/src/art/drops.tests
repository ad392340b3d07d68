import ../rules/playing { hold, rest }
import ../rules/water { Mishap }
import ./lights { rope_at }
import ./reading { Area, spots }

const everywhere = Area { x: -108, y: 0, across: 216, down: 270 }

fn water_spots(night: Night, color: Color = :water) -> List<(Int, Int)> {
  var picture = Picture(216)
  draw_puddle(edit picture, night.water.on_ground)
  draw_pool(edit picture, night)
  draw_airborne_water(edit picture, night, :pink)
  spots(picture, everywhere, color)
}

test "a toss is drawn above the lanterns just when the rules call it high" (toss: Toss) {
  drop = Tossed { toss, rank: 0, bend: 0, left_at: 0, lands_at: toss.air_time() }
  top = pixel(flight_position(drop, toss.air_time() / 2).1)
  expect top == peak_of(toss) and top > 0
  expect (top < rope_at(kappa_x)) == toss.is_high()
  expect flight_position(drop, toss.air_time()) == (-54.0, 170.0)
}

test "the water is drawn in the dish, then in the air, and then on the ground" {
  var night = Night()
  expect water_spots(night).size > 200 and water_spots(night).all(((_, y)) => 163 < y < 176)
  hold(edit night, 20)
  rest(edit night, 95)
  expect water_spots(night).size > 200 and water_spots(night).all(((_, y)) => y < 70)
  expect water_spots(night, :pink).size > 20
  hold(edit night, 200)
  expect water_spots(night).size > 200 and water_spots(night).all(((_, y)) => y > 235)
}

test "a toss is drawn along the same path, whenever it's made" (toss: Toss, start: u32, flown: u8) {
  rank = each(0, 31, 59)
  first = Tossed { toss, rank, bend: 0, left_at: 0, lands_at: toss.air_time() + rank * 2 / 3 }
  later = Tossed { ..first, left_at: start, lands_at: first.lands_at + start }
  expect flight_position(later, Int(start) + flown) == flight_position(first, flown)
}

test "a spilled drop is drawn falling to the ground, and glints as it goes" {
  drop = Spilled { mishap: each(Mishap.missed, :poured(25), :poured(40)), lands_at: 100 }
  heights = List.filled_by(23, tick => fall_position(drop, 78 + tick).1)
  expect heights == heights.sorted() and heights[0] < F64(ground) and heights[22] >= F64(ground)

  var night = Night()
  hold(edit night, 25)
  expect night.water.in_air() == 1 and water_spots(night, :pink).size == 1
}

test "half the water makes half the pool" {
  var night = Night()
  full = water_spots(night).size
  hold(edit night, 24 + 3 * 30)
  rest(edit night, 30)
  expect night.water.in_dish == 30
  expect 45 <= 100 * water_spots(night).count(((_, y)) => y < 200) / full <= 55
}
