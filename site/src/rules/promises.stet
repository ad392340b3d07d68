// Rules that take more than one tick or one night to state. Each function here acts out a rule, and
// claims how that ends. The page never calls them.
import ./night { Night }
import ./toss { longest_dip }

// Take any two nights, whoever is bowing and however much has been spilled. If the same dip ends in
// both, then drop for drop, the water goes as high and stays up as long.
pub fn are_tossed_alike(one: Night, other: Night, rank: Size) -> Bool {
  require can_toss(one, rank) and can_toss(other, rank) and one.kappa.press == other.kappa.press
  claim result

  flight_on_release(one, rank) == flight_on_release(other, rank)
}

fn can_toss(night: Night, rank: Size) -> Bool {
  1 <= night.kappa.press <= longest_dip and night.visit.stage != :apology and rank < night.water.in_dish
}

// How high this drop of the dish goes if the button is let go now, and for how many ticks.
fn flight_on_release(take night: Night, rank: Size) -> (Int, Int) {
  thrown = night.water.in_dish
  night.step(false)
  drop = night.water.tossed[night.water.tossed.size - thrown + rank]
  (drop.toss.height(), drop.lands_at - night.now)
}
