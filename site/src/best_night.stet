// Offers each night's applause for the record.
import ./rules/game { Game }
import ./saved

// The latest night to end beat every other.
pub var is_new_best = false

// What this night last offered.
var offered: Int? = none

pub fn begin() { @offered = none }

pub fn save_so_far(game: Game) { _ = offer(game) }

pub fn save_at_end(game: Game) { @is_new_best = offer(game) }

// Returns whether this night beats every other.
fn offer(game: Game) -> Bool {
  if game.night.is_try { return false }
  is_best = saved.record_applause(game, @offered)
  @offered = game.score.applause
  is_best
}
