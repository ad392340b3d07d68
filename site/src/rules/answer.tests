import ./game { Game }
import ./playing { hold, rest, rest_until }

test "ten whole rounds can be played without a spill" {
  var night = Night()
  for _ in 0..90 {
    rest_until(edit night, :signaling)
    give_answer(edit night)
  }

  expect night.bows_returned == 90 and night.water.in_dish == 60
}

test "even in the hardest round, an answer can be a tenth of a second early or late" {
  var night = Night(first_guest: 48 + each(0..8))
  rest_until(edit night, :signaling)
  answer = answer_to(night.visit.bow())
  rest(edit night, answer.wait + each(-6..=6))
  hold(edit night, answer.dip)
  rest(edit night, 10)
  while night.visit.stage is :signaling | :bowing { night.step(true) }
  hold(edit night, 6)
  rest(edit night, 150)
  expect night.bows_returned == 1 and night.water.in_dish == 60
}

test "every guest can be answered in real time, on a fast screen or a slow one, after a pause" {
  var night = Night(first_guest: each(0..64))
  rest(edit night, 79)
  var timeline = Timeline(Game { night }, 0)
  _ = timeline.advance_to(0)
  timeline.skip_to(5_000_000)
  give_answer_in_real_time(edit timeline, each(6_944, 700_000))
  expect timeline.game.night.bows_returned == 1 and timeline.game.night.water.in_dish == 60
}
