// Practice, in which the player has one try after another at the same visit.
import json { Json }
import ./game { Game }
import ./guests { Guest, guest_at, guests_per_round }
import ./night { Night }
import ./water { all_drops }

// Later rounds are just like this one.
pub const last_round = 7

// This counts from 1, as the player does.
pub type Round = Int where 1 <= it <= last_round

pub data Lesson { guest: Guest, round: Round }

pub Lesson is Json

pub fn Lesson.new_try(self) -> Game {
  first = guests_per_round * (@round - 1)
  for number in first..first + guests_per_round {
    if guest_at(number) == @guest {
      return Game { night: Night(first_guest: number, is_try: true) }
    }
  }

  panic("a guest missed a round")
}

pub fn is_clean_try(night: Night) -> Bool {
  number = night.only_visit else return false
  night.is_over()
    and night.bows_returned == guest_at(number).bows
    and night.water.in_dish == all_drops
}

pub const tries_per_stamp = 3

// This lasts from one pick until the next, so a try can't be abandoned without ending it.
pub type Practice { pub readonly lesson: Lesson, pub readonly in_a_row: Size = 0 }

pub fn Practice.new(lesson: Lesson) -> Practice { Practice { lesson } }

pub fn Practice.after_try(self, night: Night) -> Practice {
  Practice { ..self, in_a_row: if is_clean_try(night) { @in_a_row + 1 } else { 0 } }
}

pub fn Practice.has_earned_stamp(self) -> Bool { @in_a_row >= tries_per_stamp }
