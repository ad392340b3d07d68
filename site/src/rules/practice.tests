import ./gifts { Gifts }
import ./playing {
  button_for, model_game, play, play_from_lamp, played_try, spans_of, spill_cases, turn_of,
}

const cook = Lesson { guest: :cook, round: 1 }

test "the worked cases lose what they should in a try" {
  case = each(spill_cases())
  game = played_try(Lesson { guest: case.guest, round: case.round }, case.spans)
  expect game.spills.tally() == case.lost and is_clean_try(game.night) == case.lost.is_empty()
  expect game.night.water.on_ground == case.lost.sum(row => row.1)
}

test "a try has the guest and the round that were picked, a full dish and no gifts" {
  (guest, round) = (Guest.all[each(0..8)], each(1..=7))
  game = Lesson { guest, round }.new_try()
  expect game.night.visit.number == turn_of(guest, round) and game.gifts == Gifts {}
  expect game.night.kappa.is_upright() and game.night.water.in_dish == 60
  expect not is_clean_try(game.night)
}

test "a try that isn't dry doesn't sound as if it were" {
  var game = cook.new_try()
  for _ in 0..1000 { expect not game.step(false).has(:dried_up) }
  expect game.night.is_over() and game.night.water.in_dish == 48
}

test "juggling keeps a try going after its guest is done, and can still spoil it" {
  var game = cook.new_try()
  play_from_lamp(edit game, [60, 12, 12, 42, 60, 20, 100])
  expect game.night.is_guest_done() and not game.night.is_over()
  play(edit game, true, 80)
  play(edit game, false, 100)
  expect game.night.is_over() and game.spills.costliest() == :rose_late
  expect not is_clean_try(game.night)
}

test "nobody else steps up, even if he's upright while a spill is still falling" {
  var game = cook.new_try()
  play_from_lamp(edit game, [60, 12, 12, 42, 70])
  for is_held in button_for([0, 41, 10, 41, 10, 41, 10, 41, 10]) {
    expect not game.step(is_held).has(:beat(0))
  }

  expect game.night.kappa.is_upright() and not game.night.is_over()
  play(edit game, false, 11)
  expect game.night.is_over()
}

// All that a player can see of him and the water, with the ticks counted from `lamp`.
fn outlook(game: Game, lamp: Int) -> Text {
  (kappa, water) = (game.night.kappa, game.night.water)
  tossed = water.tossed.map(drop => "{drop.toss.power} {drop.rank} {drop.lands_at - lamp}")
  lost = game.spills.losses.map(loss => "{loss.reason.name} {loss.at - lamp}")
  "{kappa.bend} {water.in_dish} {water.on_ground} {tossed.join(",")} {lost.join(",")}"
}

test "tick for tick, a try goes as its visit does in a night" (
  lesson: Lesson,
  answers: List<(u8, u8, u8, u8)>,
) {
  set_time_limit(120s)
  spans = spans_of(answers)
  var tried = lesson.new_try()
  var real = model_game(turn_of(lesson.guest, lesson.round), :signaling)
  play_from_lamp(edit tried, [])
  (tried_lamp, real_lamp) = (tried.night.now, real.night.now)
  for is_held in button_for(spans) + button_for([1500]) {
    is_next_guests_turn = tried.night.is_guest_done() and real.night.visit.stage != :arriving
    if tried.night.is_over() or is_next_guests_turn { break }
    play(edit tried, is_held, 1)
    play(edit real, is_held, 1)
    expect outlook(tried, tried_lamp) == outlook(real, real_lamp)
  }
}

test "a stamp takes three clean tries with no other between them" {
  (clean, unclean) = (played_try(cook, [60, 12, 12, 42]).night, played_try(cook, []).night)
  expect not earns_stamp(cook, [clean, clean, unclean, clean, clean])
  expect earns_stamp(cook, [clean, clean, unclean, clean, clean, clean])
}
