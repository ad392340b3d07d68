// A night at the festival. All that happens in it follows from the ticks on which the button is
// held.
import ./kappa { Kappa }
import ./toss { toss_for }
import ./visit { Glance, Visit }
import ./water { Water, all_drops }

pub type Night {
  pub readonly now: Size,
  pub readonly kappa: Kappa,
  pub readonly water: Water,
  pub readonly visit: Visit,
  pub readonly bows_returned: Size,
}
  // A signal never begins while he's busy.
  claim if @visit.has_just_entered(:signaling) { @kappa.is_upright() and @water.tossed.is_empty() }

pub fn Night.new(first_guest: Size = 0) -> Night {
  Night {
    now: 0,
    kappa: Kappa {},
    water: Water(),
    visit: Visit { number: first_guest },
    bows_returned: 0,
  }
}

pub fn Night.is_over(self) -> Bool { @water.is_dry() }

pub fn Night.step(edit self, is_held: Bool) {
  // The night goes on until the last drop is on the ground, and then nothing more happens.
  claim if old @water.on_ground == all_drops {
    identical(self, old self)
  } else {
    @now == old @now + 1
  }

  // Water only goes up when the button is let go, and by the toss that the length of the press
  // gives.
  claim every drop in @water.tossed {
    (old @water.tossed).has(drop) or (not is_held and toss_for(old @kappa.press) == drop.toss)
  }

  // Outside an apology, a dip always tosses all that's in the dish.
  claim if not is_held
      and old @visit.stage != :apology
      and toss_for(old @kappa.press) is some(toss) {
    @water.has_just_thrown(old @water.in_dish, toss, @now)
  }

  // Nothing that happens later makes a drop come down early or late.
  claim every drop in old @water.tossed { @water.tossed.has(drop) == (drop.lands_at > @now) }

  // He loses nothing while the dish is level, and never gets back what he has lost.
  claim @kappa.is_tipped() or @water.kept() == old @water.kept()
  claim @water.on_ground >= old @water.on_ground

  if @is_over() { return }
  @now += 1
  if @kappa.step(is_held or @visit.stage == :apology) is some(toss) {
    @water.throw(toss, @kappa.bend, @now)
  }

  @water.step(@kappa, @now)
  @visit.step(Glance {
    bend: @kappa.bend,
    is_upright: @kappa.is_upright(),
    is_water_down: @water.tossed.is_empty(),
  })

  if @visit.has_just_entered(:pleased) { @bows_returned += 1 }
}
