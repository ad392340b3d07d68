// Practice, in which the player has one try after another at the same visit.
import json { Json }
import ./game { Game }
import ./gifts { Gifts }
import ./guests { Guest, guest_at, guests_per_round }
import ./night { Night }
import ./water { all_drops }

// Later rounds only count faster than this one.
pub const last_round = 7

pub type PracticeRound = Int where 1 <= it <= last_round

pub data Lesson { guest: Guest, round: PracticeRound }

pub Lesson is Json

pub const lesson_count = Guest.all.size * last_round

pub fn Lesson.new_try(self) -> Game {
  claim result.night.visit.guest() == @guest and result.night.visit.number / 8 + 1 == @round
  claim result.night.is_try and result.night.visit.bows_made == 0
  claim result.night.kappa.is_upright() and result.night.water.in_dish == 60
  claim result.gifts == Gifts {}

  first = guests_per_round * (@round - 1)
  for number in first..first + guests_per_round {
    if guest_at(number) == @guest {
      return Game { night: Night(first_guest: number, is_try: true) }
    }
  }

  panic("a guest missed a round")
}

pub fn is_clean_try(night: Night) -> Bool {
  // Neither a night nor a try that's unfinished or has lost a drop is ever clean.
  claim if result {
    night.is_guest_done() and night.water.on_ground + night.water.in_air() == 0
  }

  night.is_try
    and night.is_over()
    and night.bows_returned == night.visit.guest().bows
    and night.water.in_dish == all_drops
}

pub const tries_per_stamp = 3

// This lasts from one pick until the next, so a try can't be abandoned without ending it.
pub type Practice { pub readonly lesson: Lesson, pub readonly in_a_row: Size = 0 }

pub fn Practice.new(lesson: Lesson) -> Practice { Practice { lesson } }

pub fn Practice.after_try(self, night: Night) -> Practice {
  Practice { ..self, in_a_row: if is_clean_try(night) { @in_a_row + 1 } else { 0 } }
}

pub fn Practice.has_earned_stamp(self) -> Bool { @in_a_row >= tries_per_stamp }

// Whatever has happened since the pick, a stamp is earned just when the last three tries were
// clean. The page never calls this.
pub fn earns_stamp(lesson: Lesson, tries: [Night]) -> Bool {
  claim result
    == (tries.size >= 3 and every i in tries.size - 3..tries.size { is_clean_try(tries[i]) })

  var practice = Practice(lesson)
  for done, night in tries {
    invariant every i in done - practice.in_a_row..done { is_clean_try(tries[i]) }
    invariant practice.in_a_row == done or not is_clean_try(tries[done - practice.in_a_row - 1])

    practice = practice.after_try(night)
  }

  practice.has_earned_stamp()
}
