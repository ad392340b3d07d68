import ./playing {
  button_for, late_spill_cases, listed_beat, model_game, play, play_from_lamp, spans_of,
  spill_cases, turn_of,
}
import ./practice { Lesson }
import ./water { fall_time }

// What one visit loses, in a night that has been faultless until then.
fn spills_from(number: Size, spans: [Int]) -> Spills {
  var game = model_game(number, :signaling)
  play_from_lamp(edit game, spans)
  while game.night.visit.number == number and not game.night.is_over() { play(edit game, false, 1) }
  play(edit game, false, 10)
  game.spills
}

test "the worked cases lose what they should in a night" {
  case = each(spill_cases())
  expect spills_from(turn_of(case.guest, case.round), case.spans).tally() == case.lost
}

// A visit that loses nothing had no apology, so its bow was returned.
test "the worked cases for the late rounds lose what they should" {
  case = each(late_spill_cases())
  expect spills_from(turn_of(case.guest, case.round), case.spans).tally() == case.lost
}

test "two ignored guests and a long hold are Apology 24 and Held too long 36" {
  var game = Game {}
  while game.night.visit.number < 2 or not game.night.kappa.is_upright() {
    play(edit game, false, 1)
  }

  play(edit game, true, 300)
  expect game.spills.tally() == [(:apology, 24), (:held_too_long, 36)]
  expect game.spills.costliest() == :held_too_long
}

test "the advice is for the costliest reason, or the earlier of two that tie" {
  expect spills_from(1, [60, 12, 12, 42]).costliest() is none
  expect spills_from(1, [60, 3, 12, 90]).costliest() == :rose_late
  expect spills_from(1, [60, 3, 12, 66]).costliest() == :tossed_low

  // The child's apology ends after 456 ticks, and this press carries on from it.
  tie = spills_from(0, [450, 42])
  expect tie.tally() == [(:apology, 12), (:held_too_long, 12)] and tie.costliest() == :apology
}

test "a toss is early until its first drop would miss the soonest end of the bow" {
  // The cook's bow is wanted for at least 96 + 14 + 18 ticks, and this toss lands 101 after the
  // wait.
  expect spills_from(1, [27, 12, 60, 48]).costliest() == :tossed_early
  expect spills_from(1, [28, 12, 59, 48]).costliest() == :bowed_late
}

test "in a late round, whether a toss is early goes by when the bow really comes" {
  // In round 12 the monk's bow is wanted for at least 120 + 60 + 18 ticks, which is 30 fewer than
  // in round 7. This toss's first drop lands 187 after the wait.
  expect spills_from(turn_of(:monk, 12), [11, 18, 60, 130]).losses[0].reason == :tossed_early
  expect spills_from(turn_of(:monk, 12), [12, 18, 59, 130]).losses[0].reason == :bowed_late
  expect spills_from(turn_of(:monk, 7), [12, 18, 59, 130]).losses[0].reason == :tossed_early
}

test "a dip with an empty dish isn't his latest toss" {
  expect spills_from(1, [60, 12, 20, 1, 33, 48]).tally() == [(:bowed_late, 26)]
}

// This shows that a real night and a real try meet the conditions of `play_side_by_side`.
test "the worked cases can be played side by side" {
  case = each(spill_cases())
  var tried = Lesson { guest: case.guest, round: case.round }.new_try()
  var real = model_game(tried.night.visit.number, :signaling)
  play_from_lamp(edit tried, [])
  play_side_by_side(edit tried, edit real, button_for(case.spans) + button_for([1500]))
  expect tried.night.is_over() and real.spills.tally() == case.lost
}

// A slow model, from README.md's words. `nights` has the night after each tick so far.
fn model_reason(nights: [Night], is_poured: Bool) -> Reason {
  now = nights.size - 1
  if nights[now - 1].visit.stage == :apology { return :apology }

  pressed_at = now - nights[now].kappa.press
  has_come_down =
    nights[pressed_at..now].any(night => night.water.tossed.any(drop => drop.lands_at <= now))
  if is_poured and not has_come_down { return :held_too_long }

  lamp =
    nights.find_last_where(night => night.visit.has_just_entered(:signaling)) else return :rose_late
  settled = nights[lamp..].first_where(night => night.visit.stage is :pleased | :slighted)
  if settled is some(night) and now > night.now + 18 { return :rose_late }

  tossed_at = nights.find_last_where(
    night => night.water.tossed.any(drop => drop.left_at == night.now)
  ) else panic("there was no toss")
  first = nights[tossed_at].water.tossed.first_where(drop => drop.left_at == tossed_at)
    else panic("the toss had no drops")
  (guest, bow) = (nights[lamp].visit.guest(), nights[lamp].visit.bow())
  if guest != :child and first.toss.height() < bow.toss_needed().height() { return :tossed_low }
  bows_at = lamp + 3 * listed_beat(nights[lamp].visit.number)
  if first.lands_at <= bows_at + bow.hold + 18 { :tossed_early } else { :bowed_late }
}

test "each drop gets the reason that a slow model gives it" (
  number: u8,
  answers: List<(u8, u8, u8, u8)>,
) {
  spans = spans_of(answers)
  var game = Game { night: Night(first_guest: number % 104) }, expected = List<Loss>()
  var nights: List<Night> = [game.night]
  for is_held in button_for([80]) + button_for(spans) {
    if game.night.is_over() { break }
    play(edit game, is_held, 1)
    nights.push(game.night)
    at = game.night.now
    for drop in game.night.water.spilled.filter(drop => drop.lands_at == at + fall_time) {
      expected.push(Loss { reason: model_reason(nights, drop.mishap != :missed), at })
    }
  }

  expect game.spills.losses == expected
}
