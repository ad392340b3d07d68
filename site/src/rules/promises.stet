// Rules that take more than one tick or one night to state. Each function here acts out a rule, and
// claims how that ends. The page never calls them.
import ./kappa { full_bend }
import ./night { Night }
import ./toss { longest_dip, ticks_per_second }

// Take any two nights, whoever is bowing and however much has been spilled. If the same dip ends in
// both, then drop for drop, the water goes as high and stays up as long.
pub fn are_tossed_alike(one: Night, other: Night, rank: Size) -> Bool {
  require can_toss(one, rank) and can_toss(other, rank) and one.kappa.press == other.kappa.press
  claim result

  flight_on_release(one, rank) == flight_on_release(other, rank)
}

fn can_toss(night: Night, rank: Size) -> Bool {
  1 <= night.kappa.press <= longest_dip
    and night.visit.stage != :apology
    and rank < night.water.in_dish
}

// How high this drop of the dish goes if the button is let go now, and for how many ticks.
fn flight_on_release(take night: Night, rank: Size) -> (Int, Int) {
  thrown = night.water.in_dish
  night.step(false)
  drop = night.water.tossed[night.water.tossed.size - thrown + rank]
  (drop.toss.height(), drop.lands_at - night.now)
}

// No drop stays up for this many ticks.
const longest_flight = 4 * ticks_per_second

// A night never gets stuck. With the button left alone, any stage of a visit ends within seven
// seconds, so a guest who has arrived does signal, and one who was slighted does get an apology.
pub fn wait_out_stage(edit night: Night) {
  claim night.is_over() or night.visit.stage != old night.visit.stage

  stage = night.visit.stage
  for done in 0..7 * ticks_per_second {
    invariant night.visit.stage == stage and night.now == old night.now + done
    invariant night.visit.stage_age >= done
    invariant every drop in night.water.tossed { drop.lands_at < old night.now + longest_flight }
    invariant if done > 0 and stage != :apology {
      night.kappa.press == 0 and night.kappa.bend <= max(full_bend - done, 0)
    }

    invariant done < longest_flight or stage == :bowing

    night.step(false)
    if night.is_over() or night.visit.stage != stage { return }
  }
}
