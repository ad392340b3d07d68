// Ways for a test to play a night.
import ./answer { model_holds }
import ./game { Game }
import ./guests { Guest, guest_at }
import ./night { Night }
import ./visit { Stage }

pub fn hold(edit night: Night, ticks: Int) {
  for _ in 0..ticks { night.step(true) }
}

pub fn rest(edit night: Night, ticks: Int) {
  for _ in 0..ticks { night.step(false) }
}

pub fn rest_until(edit night: Night, stage: Stage) {
  for _ in 0..1000 {
    if night.visit.stage == stage { return }
    night.step(false)
  }

  panic("the visit never got to {stage.name}")
}

// The place in the line at which this guest comes in this round.
pub fn turn_of(guest: Guest, round: Size) -> Size {
  var number: Size = 8 * round
  while guest_at(number) != guest { number += 1 }
  number
}

// The night at the moment when the guest at this place in the line bows.
pub fn bowed_to_by(number: Size) -> Night {
  var night = Night(first_guest: number)
  rest_until(edit night, :bowing)
  night
}

// Dips, lets go for `gap` ticks, and then bows until the guest is pleased.
pub fn toss_and_bow(edit night: Night, dip: Int, gap: Int = 8) {
  hold(edit night, dip)
  rest(edit night, gap)
  while night.visit.stage == :bowing and not night.is_over() { night.step(true) }
}

pub fn play(edit game: Game, is_held: Bool, ticks: Int) {
  for _ in 0..ticks { _ = game.step(is_held) }
}

// A faultless game, up to the moment when this guest's visit reaches this stage.
pub fn model_game(number: Int, stage: Stage) -> Game {
  var game = Game {}
  while game.night.visit.number != number or game.night.visit.stage != stage {
    if game.night.is_over() { panic("the model answer ran dry") }
    _ = game.step(model_holds(game.night.visit))
  }

  game
}
