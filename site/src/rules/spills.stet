// Why each drop was lost.
import ./game { Game }
import ./guests { time_to_rise }
import ./night { Night }
import ./visit { Visit }
import ./water { Tossed }

part honesty

// A drop gets the first of these that fits.
pub table Reason | label: Str      | advice: Str {
  apology        | "Apology"       | "Bow back sooner, before the guest gives up."
  held_too_long  | "Held too long" | "Let go sooner, to toss the water before the dish tips."
  rose_late      | "Rose late"     | "Rise as soon as the bow is done, in time for the catch."
  tossed_low     | "Tossed low"    | "Dip a little longer, so that the toss reaches the arrows."
  tossed_early   | "Tossed early"  | "Toss later, so that the water stays up through the bow."
  bowed_late     | "Bowed late"    | "Bow sooner after the toss, to be done before it comes down."
}

// One drop, and the tick on which it was poured or missed.
pub data Loss { reason: Reason, at: Int }

pub type Spills {
  pub readonly losses: List<Loss> = [],
  pub readonly first_lamp_at: Int = 0,
  latest_toss: Tossed? = none,
  // On this tick, or earlier in the press that's under way.
  has_water_come_down: Bool = false,
}

pub fn Spills.new() -> Spills { Spills {} }

pub fn Spills.cost_of(self, reason: Reason) -> Int { @losses.count(loss => loss.reason == reason) }

// The drops lost for each reason that cost any.
pub fn Spills.tally(self) -> List<(Reason, Int)> {
  claim result.sum(row => row.1) == @losses.size
  claim every row in result { row.1 == @cost_of(row.0) and row.1 > 0 }

  costs = Reason.all.map(reason => (reason, @cost_of(reason)))
  proof costs_add_up(@losses)
  prove costs.sum(row => row.1) == @losses.size
  costs.filter(row => row.1 > 0)
}

proof fn costs_add_up(losses: [Loss]) {
  claim Reason.all.sum(reason => losses.count(loss => loss.reason == reason)) == losses.size

  if losses.size > 0 { costs_add_up(losses[..losses.size - 1]) }
}

// A tie goes to the earlier reason.
pub fn Spills.costliest(self) -> Reason? {
  claim (result is none) == @losses.is_empty()
  claim if result is some(worst) {
    every other: Reason {
      if Int(other) < Int(worst) {
        @cost_of(other) < @cost_of(worst)
      } else {
        @cost_of(other) <= @cost_of(worst)
      }
    }
  }

  var costliest: Reason? = none, most = 0
  for reason in Reason.all {
    if @cost_of(reason) > most {
      costliest = reason
      most = @cost_of(reason)
    }
  }

  costliest
}

// Takes in one tick of a night.
pub fn Spills.note(edit self, before: Night, after: Night) {
  // A drop keeps the reason that it was given.
  claim @losses[..old @losses.size] == old @losses

  // No advice asks for what can't be done or would fail the guest.
  claim every loss in @losses[old @losses.size..] {
    (loss.reason == :apology) == (before.visit.stage == :apology)
      and not (loss.reason == :rose_late and after.visit.stage is :signaling | :bowing)
      and not (loss.reason == :tossed_low and after.visit.guest() == :child)
  }

  if after.visit.has_just_entered(:signaling) { @first_lamp_at = after.now }
  if after.water.tossed.last() is some(drop) and drop.left_at == after.now { @latest_toss = drop }
  @has_water_come_down = before.water.tossed.any(drop => drop.lands_at <= after.now)
    or (@has_water_come_down and after.kappa.press > 1)

  lost = before.water.kept() - after.water.kept()
  if lost > 0 {
    @losses.grow_by(lost, Loss { reason: @reason_for(before, after), at: after.now })
  }
}

// The same, for claims, which can't call `note`.
pub fn Spills.after_tick(self, before: Night, after: Night) -> Spills? {
  var spills = copy self
  spills.note(before, after)
  spills
}

// A missed drop is itself water that has come down, so all of a tick's drops have the same reason.
fn Spills.reason_for(self, before: Night, after: Night) -> Reason {
  if before.visit.stage == :apology { return :apology }
  if not @has_water_come_down { return :held_too_long }
  if not is_bow_wanted(after.visit) { return :rose_late }

  drop = @latest_toss else panic("water came down that was never tossed")
  bow = after.visit.bow()
  if after.visit.guest() != :child and drop.toss.power < bow.toss_needed().power {
    return :tossed_low
  }

  surely_wanted_until = @first_lamp_at + bow.warning() + bow.hold + time_to_rise
  if drop.left_at + drop.toss.air_time() <= surely_wanted_until {
    :tossed_early
  } else {
    :bowed_late
  }
}

fn is_bow_wanted(visit: Visit) -> Bool {
  match visit.stage {
    :signaling | :bowing => true
    :pleased | :slighted => visit.stage_age <= time_to_rise
    :arriving | :apology | :turning_back | :done => false
  }
}
