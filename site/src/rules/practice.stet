// Practice, in which the player has one try after another at the same visit.
import ./game { Game }
import ./guests { Guest, guest_at, guests_per_round }
import ./night { Night }
import ./water { all_drops }

// Later rounds are just like this one.
pub const last_round = 7

// This counts from 1, as the player does.
pub type Round = Int where 1 <= it <= last_round

pub data Lesson { guest: Guest, round: Round }

pub fn Lesson.new_try(self) -> Game {
  first = guests_per_round * (@round - 1)
  for number in first..first + guests_per_round {
    if guest_at(number) == @guest {
      return Game { night: Night(first_guest: number, is_try: true) }
    }
  }

  panic("a guest missed a round")
}

pub fn is_clean_try(night: Night) -> Bool {
  number = night.only_visit else return false
  night.is_over()
    and night.bows_returned == guest_at(number).bows
    and night.water.in_dish == all_drops
}
