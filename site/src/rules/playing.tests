// Ways for a test to play a night.
import ./answer { model_holds }
import ./game { Game }
import ./guests { Guest, Round, guest_at }
import ./night { Night }
import ./practice { Lesson }
import ./spills { Reason }
import ./visit { Stage }

pub fn hold(edit night: Night, ticks: Int) {
  for _ in 0..ticks { night.step(true) }
}

pub fn rest(edit night: Night, ticks: Int) {
  for _ in 0..ticks { night.step(false) }
}

pub fn rest_until(edit night: Night, stage: Stage) {
  for _ in 0..2000 {
    if night.visit.stage == stage { return }
    night.step(false)
  }

  panic("the visit never got to {stage.name}")
}

// The place in the line at which this guest comes in this round.
pub fn turn_of(guest: Guest, round: Round) -> Size {
  var number: Size = 8 * (round - 1)
  while guest_at(number) != guest { number += 1 }
  number
}

// README.md's beats for rounds 7 to 12, worked out by hand.
table beats_of(guest: Guest) -> List<Int> {
  :child       => [27, 25, 23, 21, 19, 17]
  :cook        => [32, 30, 28, 26, 26, 26]
  :dancer      => [30, 28, 28, 28, 28, 28]
  :grandmother => [34, 32, 30, 28, 28, 28]
  :fox         => [27, 26, 26, 26, 26, 26]
  :monk        => [50, 48, 46, 44, 42, 40]
  :wrestler    => [38, 36, 34, 32, 31, 31]
  :mayor       => [40, 38, 36, 34, 33, 33]
}

// The beat that the guest at this place in the line should keep.
pub fn listed_beat(number: Size) -> Int {
  round = number / 8 + 1
  beats_of(guest_at(number))[if round <= 7 { 0 } else if round <= 12 { round - 7 } else { 5 }]
}

// The night at the moment when the guest at this place in the line bows.
pub fn bowed_to_by(number: Size) -> Night {
  var night = Night(first_guest: number)
  rest_until(edit night, :bowing)
  night
}

// Dips, lets go for `gap` ticks, and then bows until the guest is pleased.
pub fn toss_and_bow(edit night: Night, dip: Int, gap: Int = 8) {
  hold(edit night, dip)
  rest(edit night, gap)
  while night.visit.stage == :bowing and not night.is_over() { night.step(true) }
}

pub fn play(edit game: Game, is_held: Bool, ticks: Int) {
  for _ in 0..ticks { _ = game.step(is_held) }
}

// A faultless game, up to the moment when this guest's visit reaches this stage.
pub fn model_game(number: Int, stage: Stage) -> Game {
  var game = Game {}
  while game.night.visit.number != number or game.night.visit.stage != stage {
    if game.night.is_over() { panic("the model answer ran dry") }
    _ = game.step(model_holds(game.night.visit))
  }

  game
}

// The button on each tick, when it's left alone and held by turns, for these many ticks.
pub fn button_for(spans: [Int]) -> List<Bool> {
  var button = List<Bool>()
  for i, ticks in spans { button.grow_by(ticks, i % 2 == 1) }
  button
}

// Makes spans of generated answers, each of which is a wait, a dip, a gap and a bow.
pub fn spans_of(answers: [(u8, u8, u8, u8)]) -> List<Int> {
  answers.flat_map(((wait, dip, gap, bow)) => [Int(wait), dip % 32, gap % 100, bow % 150])
}

// Waits for the next first lamp, and plays these spans from there.
pub fn play_from_lamp(edit game: Game, spans: [Int]) {
  while not game.night.visit.has_just_entered(:signaling) {
    if game.night.is_over() { panic("no lamp was lit") }
    _ = game.step(false)
  }

  for is_held in button_for(spans) { _ = game.step(is_held) }
}

// Plays these spans from the first lamp, and then leaves the button alone until the try ends.
pub fn played_try(lesson: Lesson, spans: [Int]) -> Game {
  var game = lesson.new_try()
  play_from_lamp(edit game, spans)
  while not game.night.is_over() { _ = game.step(false) }
  game
}

// A guest, a round, the spans to play from the first lamp, and what they lose.
pub data Case { guest: Guest, round: Round, spans: List<Int>, lost: List<(Reason, Int)> }

fn case(guest: Guest, round: Round, spans: [Int], lost: [(Reason, Int)]) -> Case {
  Case { guest, round, spans, lost }
}

// These go alike in a night and in a try.
pub fn spill_cases() -> List<Case> {
  [
    case(:cook, 1, [60, 12, 12, 42], []),
    case(:cook, 1, [60, 30, 12, 42], [(:held_too_long, 2)]),
    case(:cook, 1, [60, 12, 12, 90], [(:rose_late, 26)]),
    case(:cook, 1, [60, 12, 54, 48], [(:bowed_late, 26)]),
    case(:cook, 1, [6, 12, 78, 48], [(:tossed_early, 47)]),
    case(:cook, 1, [60, 3, 12, 90], [(:rose_late, 31), (:tossed_low, 29)]),
    case(:mayor, 1, [60, 17, 12, 138], [(:tossed_low, 60)]),
    case(:mayor, 1, [60, 18, 12, 138], []),
    case(:mayor, 7, [60, 18, 12, 162], [(:tossed_low, 14)]),
    case(:mayor, 7, [48, 24, 12, 162], []),
    case(:cook, 1, [96, 18, 12, 66], []),
    case(:cook, 7, [96, 18, 12, 66], [(:apology, 12)]),
    case(:grandmother, 1, [], [(:apology, 24)]),
  ]
}

// These are for a night alone, since practice stops at round 7.
pub fn late_spill_cases() -> List<Case> {
  [
    case(:monk, 7, [88, 18, 10, 96], []),
    case(:monk, 12, [88, 18, 10, 96], [(:apology, 12)]),
    case(:monk, 12, [58, 18, 10, 96], []),
    case(:monk, 20, [58, 18, 10, 96], []),
    case(:cook, 7, [54, 14, 10, 66], []),
    case(:cook, 9, [54, 14, 10, 66], [(:apology, 12)]),
    case(:cook, 9, [36, 14, 10, 66], []),
    case(:child, 7, [54, 6], [(:apology, 12)]),
    case(:child, 12, [54, 6], []),
    case(:child, 7, [84, 6], []),
    case(:child, 12, [84, 6], [(:apology, 12)]),
    case(:mayor, 8, [42, 24, 10, 162], []),
  ]
}
