// Rules that take more than one tick or one night to state. Each function here acts out a rule, and
// claims how that ends. The page never calls them.
import ./game { Game }
import ./guests { nod_time }
import ./kappa { brim, full_bend }
import ./night { Night }
import ./toss { longest_dip, ticks_per_second }
import ./visit { apology_time }
import ./water { all_drops, fall_time, longest_flight }

// Take any two nights, whoever is bowing and however much has been spilled. If the same dip ends in
// both, then drop for drop, the water goes as high and stays up as long.
pub fn are_tossed_alike(one: Night, other: Night, rank: Size) -> Bool {
  require can_toss(one, rank) and can_toss(other, rank) and one.kappa.press == other.kappa.press
  claim result

  flight_on_release(one, rank) == flight_on_release(other, rank)
}

fn can_toss(night: Night, rank: Size) -> Bool {
  1 <= night.kappa.press <= longest_dip
    and night.visit.stage != :apology
    and rank < night.water.in_dish
}

// How high this drop of the dish goes if the button is let go now, and for how many ticks.
fn flight_on_release(take night: Night, rank: Size) -> (Int, Int) {
  thrown = night.water.in_dish
  night.step(false)
  drop = night.water.tossed[night.water.tossed.size - thrown + rank]
  (drop.toss.height(), drop.lands_at - night.now)
}

// A night never gets stuck. With the button left alone, any stage of a visit ends within seven
// seconds, so a guest who has arrived does signal, and one who was slighted does get an apology.
pub fn wait_out_stage(edit night: Night) {
  claim night.is_over() or night.visit.stage != old night.visit.stage

  stage = night.visit.stage
  for done in 0..7 * ticks_per_second {
    invariant night.visit.stage == stage and night.now == old night.now + done
    invariant night.visit.stage_age >= done
    invariant every drop in night.water.tossed { drop.lands_at < old night.now + longest_flight }
    invariant if done > 0 and stage != :apology {
      night.kappa.press == 0 and night.kappa.bend <= max(full_bend - done, 0)
    }

    // A try whose guest is done only waits for what he spills as he rises.
    invariant stage == :apology or every drop in night.water.spilled {
      drop.lands_at <= old night.now + full_bend + fall_time
    }

    invariant done < longest_flight or stage == :bowing

    night.step(false)
    if night.is_over() or night.visit.stage != stage { return }
  }
}

// Once the dish is empty with nothing left to catch, the night ends within half a second.
pub fn run_dry(edit night: Night, button: [Bool; 30]) {
  require night.water.in_dish == 0 and night.water.tossed.is_empty()
  claim night.is_over()

  for done in 0..30 {
    invariant night.water.kept() == 0 and (night.is_over() or night.now == old night.now + done)
    invariant every drop in night.water.spilled { drop.lands_at <= old night.now + 30 }

    night.step(button[done])
  }
}

// An apology costs twelve drops, or all that he has, whatever is pressed before it or during it.
pub fn make_apology(edit night: Night, button: [Bool; apology_time]) {
  require night.visit.has_just_entered(:apology)
  claim night.water.kept() == max(old night.water.kept() - 12, 0)
  claim night.is_over() or night.visit.stage != :apology

  for done in 0..apology_time {
    invariant night.water.kept() == max(old night.water.kept() - max(done - brim + 2, 0) / 3, 0)
    invariant night.is_over()
      or if done < apology_time {
        night.visit.stage == :apology and night.visit.stage_age == done
      } else {
        night.visit.stage != :apology
      }

    night.step(button[done])
  }
}

// The multiplier only rises as a bow is returned, and then he still has every drop that he had at
// its first lamp. That holds from the start of a game, however the button is pressed.
pub fn raises_multiplier_unfairly(button: [Bool]) -> Bool {
  claim not result

  var game = Game {}, kept_at_lamp = all_drops
  for is_held in button {
    invariant if game.score.is_bow_clean { game.night.water.kept() >= kept_at_lamp }

    if game.night.is_over() { break }
    before = copy game
    _ = game.step(is_held)
    if game.night.visit.has_just_entered(:signaling) { kept_at_lamp = game.night.water.kept() }
    is_earned = game.night.bows_returned > before.night.bows_returned
      and game.night.water.kept() >= kept_at_lamp
    if game.score.multiplier() > before.score.multiplier() and not is_earned { return true }
  }

  false
}

// In a night or a try, however the button is pressed, the tally's reasons add up to the drops that
// are lost. That's 60 once the dish is dry.
pub fn play_for_tally(edit game: Game, button: [Bool]) -> Int {
  require game.night.water.in_dish == all_drops and game.spills.losses.is_empty()
  claim result == game.night.water.spilled.size + game.night.water.on_ground
  claim if game.night.water.is_dry() { result == 60 }

  for is_held in button { _ = game.step(is_held) }

  game.spills.tally().sum(row => row.1)
}

// In any round, a nod pleases the child, and all the water stays in the dish.
pub fn nod_to_child(edit night: Night) {
  require night.visit.guest() == :child and night.visit.has_just_entered(:bowing)
  require night.kappa.is_upright() and night.water.in_dish > 0 and night.water.tossed.is_empty()
  claim night.bows_returned == old night.bows_returned + 1
  claim night.water.in_dish == old night.water.in_dish

  for done in 0..nod_time {
    invariant night.kappa.bend == done and night.visit.number == old night.visit.number
    invariant night.water.in_dish == old night.water.in_dish and night.water.tossed.is_empty()
    invariant night.bows_returned
      == old night.bows_returned + (if done == nod_time { 1 } else { 0 })
    invariant if done < nod_time {
      night.visit.stage == :bowing and night.visit.stage_age == done
    }

    night.step(true)
  }
}

// In any round, however the button is pressed, the mayor isn't answered without a spill unless some
// water has gone above the lanterns.
pub fn pleases_mayor_with_low_tosses(take night: Night, button: [Bool]) -> Bool {
  require night.visit.guest() == :mayor and night.visit.has_just_entered(:signaling)
  require night.water.in_dish > 0
  claim not result

  for is_held in button {
    // No press ever gets him ahead of the water.
    invariant will_be_caught_out(night)

    if not step_with_low_tosses(edit night, is_held) { return false }
    if night.visit.stage is not :signaling | :bowing { return night.visit.stage == :pleased }
  }

  false
}

// Returns false if this tick spills a drop or tosses one high.
fn step_with_low_tosses(edit night: Night, is_held: Bool) -> Bool {
  proved require will_be_caught_out(night)
  claim if result { will_be_caught_out(night) or night.visit.stage == :slighted }

  before = copy night
  night.step(is_held)
  if night.water.kept() < before.water.kept() { return false }
  if night.water.tossed.any(drop => drop.toss.is_high()) { return false }

  // The drop that will catch him out is the first of a new toss, or else the same one as before.
  prove if before.water.in_dish > 0 and night.water.in_dish == 0 {
    first = night.water.tossed[night.water.tossed.size - before.water.in_dish]
    first.lands_at <= earliest_finish(night)
  }

  prove if before.water.in_dish == 0 and night.water.in_dish == 0 {
    night.water.tossed == before.water.tossed
  }

  true
}

// The mayor is waiting. A tipped dish pours within three ticks, so with water in it he's at most
// two past the brim. Otherwise, some drop is due before he can have finished his bow.
spec fn will_be_caught_out(night: Night) -> Bool {
  (kappa, visit) = (night.kappa, night.visit)
  visit.guest() == :mayor
    and visit.stage is :signaling | :bowing
    and (visit.stage == :signaling or visit.answered_for == 0 or kappa.bend == full_bend)
    and if night.water.in_dish > 0 {
      kappa.bend <= brim + (if kappa.press == 0 { 0 } else { (kappa.press - 1) % 3 })
    } else {
      any drop in night.water.tossed { drop.lands_at <= earliest_finish(night) }
    }
}

// The tick on which the bow would be done, if the button were held from now on.
spec fn earliest_finish(night: Night) -> Int {
  answered_for = if night.visit.stage == :bowing { night.visit.answered_for } else { 0 }
  night.now + full_bend - night.kappa.bend + night.visit.bow().hold - max(answered_for, 1)
}
