// These show that a real night meets each promise's conditions, so that none is about nothing.
import ./playing { bowed_to_by, hold, rest_until, turn_of }
import ./practice { Lesson }

test "a dip after an apology is tossed like the night's first" {
  var first = Night(), later = bowed_to_by(turn_of(:monk, 5))
  rest_until(edit later, :signaling)
  hold(edit first, 20)
  hold(edit later, 20)
  expect later.water.on_ground == 12 and are_tossed_alike(first, later, each(0, 47))
}

test "left alone, a visit goes through each of its stages" {
  var night = Night()
  stages = List.filled_by(5, _ => {
    wait_out_stage(edit night)
    night.visit.stage
  })

  expect stages == [:signaling, :bowing, :slighted, :apology, :arriving]
}

test "a nod does for the child in the thousandth round" {
  var night = bowed_to_by(turn_of(:child, 1000))
  nod_to_child(edit night)
  expect night.visit.stage == :pleased and night.water.in_dish == 60
}

test "the strongest low toss doesn't do for the mayor" {
  var night = Night(first_guest: turn_of(:mayor, 1))
  rest_until(edit night, :signaling)
  button = List.filled_by(300, tick => 62 <= tick < 62 + 17 or tick >= 80)
  expect not pleases_mayor_with_low_tosses(night, button)
}

test "an apology costs twelve drops, whatever led up to it" (presses: List<(u8, u8)>) {
  var night = bowed_to_by(turn_of(:cook, 1))
  rest_until(edit night, :slighted)
  for (up, down) in presses {
    for tick in 0..up % 50 + down % 25 {
      if night.visit.stage == :slighted { night.step(tick >= up % 50) }
    }
  }

  while night.visit.stage == :slighted and not night.is_over() { night.step(false) }
  kept = night.water.kept()
  if not night.is_over() { make_apology(edit night, [false; 60]) }
  expect night.water.kept() == max(kept - 12, 0)
}

test "a night ends soon after its last drop is poured or missed" (is_tossed: Bool) {
  var night = Night()
  if is_tossed { hold(edit night, 5) }
  night.step(false)
  while night.water.kept() > 0 { night.step(true) }
  expect not night.is_over()
  run_dry(edit night, [false; 30])
  expect night.is_over()
}

test "a night's tally adds up to 60, and a try's to what it lost" {
  var night = Game {}, tried = Lesson { guest: :grandmother, round: 1 }.new_try()
  expect play_for_tally(edit night, List.filled(5000, false)) == 60
  expect play_for_tally(edit tried, List.filled(5000, false)) == 24
}
