import ./game { Game }
import ./guests { guest_at }
import ./playing { hold, rest, rest_until }

test "thirteen whole rounds can be played without a spill" {
  var night = Night()
  for _ in 0..117 {
    rest_until(edit night, :signaling)
    give_answer(edit night)
  }

  expect night.bows_returned == 117 and night.water.in_dish == 60
}

// Whether it's still a clean bow if the model answer begins this many ticks late.
fn is_clean_if_late(number: Size, ticks: Int) -> Bool {
  var night = Night(first_guest: number)
  rest_until(edit night, :signaling)
  answer = answer_to(night.visit.bow())
  rest(edit night, answer.wait + ticks)
  hold(edit night, answer.dip)
  rest(edit night, 10)
  while night.visit.stage is :signaling | :bowing { night.step(true) }
  hold(edit night, 6)
  rest(edit night, 150)
  night.bows_returned == 1 and night.water.in_dish == 60
}

test "even in the hardest rounds, an answer can be a tenth of a second early or late" {
  expect is_clean_if_late(each(48..96), each(-6..=6))
}

// A beat that was one tick shorter would bring the bow three ticks sooner.
test "a guest is only held back where a shorter beat would take away that tenth of a second" {
  number = each(56..96)
  (bow, round) = (Visit { number }.bow(), number / 8 + 1)
  if bow.beat != guest_at(number).beat - 2 * (round - 7) {
    expect answer_to(bow).wait == 30 and not is_clean_if_late(number, 6 + 3)
  }
}

test "every guest can be answered in real time, on a fast screen or a slow one, after a pause" {
  var night = Night(first_guest: each(0..104))
  rest(edit night, 79)
  var timeline = Timeline(Game { night }, 0)
  _ = timeline.advance_to(0)
  timeline.skip_to(5_000_000)
  give_answer_in_real_time(edit timeline, each(6_944, 700_000))
  expect timeline.game.night.bows_returned == 1 and timeline.game.night.water.in_dish == 60
}
