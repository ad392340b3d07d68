// A night at the festival. All that happens in it follows from the ticks on which the button is
// held. A try, in practice, is a night that has only one visit.
import ./kappa { Kappa, full_bend }
import ./toss { toss_for }
import ./visit { Glance, Visit, apology_time }
import ./water { Water, all_drops, fall_time }

pub type Night {
  pub readonly now: Size,
  pub readonly kappa: Kappa,
  pub readonly water: Water,
  pub readonly visit: Visit,
  pub readonly bows_returned: Size,
  pub readonly is_try: Bool,
}
  claim every drop in @water.tossed {
    drop.left_at <= @now < drop.lands_at and 0 <= drop.rank < all_drops
  }
  claim every drop in @water.spilled { @now < drop.lands_at <= @now + fall_time }
  // A signal never begins while he's busy.
  claim if @visit.has_just_entered(:signaling) { @kappa.is_upright() and @water.tossed.is_empty() }
  // A signal lasts for just three of its beats.
  claim if @visit.stage == :signaling { @visit.stage_age < 3 * @visit.bow().beat }
  // Only a try's guest stays when done, which is after two bows for the grandmother, or else one.
  claim if @visit.stage == :done {
    @is_try and @visit.bows_made == (if @visit.guest() == :grandmother { 2 } else { 1 })
  }
  // Nobody makes a bow too many.
  claim @visit.bows_made <= @visit.guest().bows
  claim if @visit.stage is :arriving | :turning_back | :signaling {
    @visit.bows_made < @visit.guest().bows
  }
  // Whatever is pressed, a guest only waits past their patience for an answer that's under way.
  claim if @visit.stage == :bowing {
    @visit.stage_age - @visit.bow().patience < @visit.answered_for < @visit.bow().hold
  }
  // An apology begins from upright with the water down, and nothing cuts it short or draws it out.
  claim if @visit.stage == :apology {
    @kappa.bend == min(@visit.stage_age, full_bend)
      and @kappa.press == @visit.stage_age
      and @visit.stage_age < apology_time
      and @water.tossed.is_empty()
  }

pub fn Night.new(first_guest: Size = 0, is_try: Bool = false) -> Night {
  Night {
    now: 0,
    kappa: Kappa {},
    water: Water(),
    visit: Visit { number: first_guest },
    bows_returned: 0,
    is_try,
  }
}

pub fn Night.is_guest_done(self) -> Bool { @visit.stage == :done }

pub fn Night.is_over(self) -> Bool {
  @water.is_dry() or (@is_guest_done() and @kappa.is_upright() and @water.in_air() == 0)
}

pub fn Night.step(edit self, is_held: Bool) {
  // The night goes on until the last drop is on the ground, and then nothing more happens. A try
  // also ends once its guest is done, and he's upright with no water in the air.
  spec is_at_rest =
    old @kappa == Kappa {} and old @water.in_dish + old @water.on_ground == all_drops
  claim if old @water.on_ground == all_drops or ((old self).is_guest_done() and is_at_rest) {
    identical(self, old self)
  } else {
    @now == old @now + 1
  }

  // A night never turns into a try, nor a try into a night.
  claim @is_try == old @is_try

  // In a try, nobody else steps up, and a guest who's done never signals again.
  claim if @is_try { @visit.number == old @visit.number }
  claim if (old self).is_guest_done() { @is_guest_done() }

  // Outside an apology, a press lasts for just the ticks that the button is down.
  claim if @now > old @now and @visit.stage != :apology {
    @kappa.press == (if is_held { old @kappa.press + 1 } else { 0 })
  }

  // Water only goes up when the button is let go, and by the toss that the length of the press
  // gives.
  claim every drop in @water.tossed {
    (old @water.tossed).has(drop) or (not is_held and toss_for(old @kappa.press) == drop.toss)
  }

  // Outside an apology, a dip always tosses all that's in the dish.
  claim if not is_held
      and old @visit.stage != :apology
      and toss_for(old @kappa.press) is some(toss) {
    @water.has_just_thrown(old @water.in_dish, toss, @now)
  }

  // No apology cuts into a press, so every dip that begins outside one ends outside one.
  claim if old @visit.stage != :apology and is_held { @visit.stage != :apology }

  // Nothing that happens later makes a drop come down early or late.
  claim every drop in old @water.tossed { @water.tossed.has(drop) == (drop.lands_at > @now) }

  // He loses nothing while the dish is level, and never gets back what he has lost.
  claim @kappa.is_tipped() or @water.kept() == old @water.kept()
  claim @water.on_ground >= old @water.on_ground

  // A tipped dish catches nothing.
  claim if @kappa.is_tipped() { @water.in_dish <= old @water.in_dish }

  // A guest bows just when their signal has run its full length, and each bow is counted.
  claim if @now > old @now {
    @visit.has_just_entered(:bowing) == (old @visit).is_about_to_bow()
  }

  claim if @visit.stage == :signaling and @visit.stage_age > 0 {
    old @visit.stage == :signaling and @visit.stage_age - old @visit.stage_age == @now - old @now
  }

  claim if @now > old @now and @visit.number == old @visit.number {
    @visit.bows_made
      == old @visit.bows_made + (if @visit.has_just_entered(:bowing) { 1 } else { 0 })
  }

  // The grandmother leaves after two bows, and anyone else after one. Then it's the next in line.
  claim if @visit.number != old @visit.number {
    old @visit.bows_made == (if (old @visit).guest() == :grandmother { 2 } else { 1 })
      and @visit.number == old @visit.number + 1
      and @visit.bows_made == 0
  }

  // He's too polite to leave a bow unanswered. It's owed until he returns it or apologizes, and
  // until then the guest neither leaves nor bows again.
  claim if old @visit.is_owed_a_bow() {
    still_owes(old self, self) or returns_the_bow(old self, self) or apologizes(old self, self)
  }

  // Only an answer that's deep enough for long enough, without a break, counts as one.
  claim if @now > old @now and @visit.stage == :bowing {
    @visit.answered_for == ticks_answered(old self, self)
  }

  claim @bows_returned == old @bows_returned + (if returns_the_bow(old self, self) { 1 } else { 0 })

  if @is_over() { return }
  @now += 1
  is_apologizing = @visit.stage == :apology
  if @kappa.step(is_held or is_apologizing) is some(toss) { @water.throw(toss, @kappa.bend, @now) }

  @water.step(@kappa, @now)
  is_ready = @kappa.is_upright() and @water.tossed.is_empty()
  @visit.step(Glance { bend: @kappa.bend, is_ready }, @is_try)
  if @visit.has_just_entered(:pleased) { @bows_returned += 1 }

  // A dip that comes straight after an apology mustn't be counted as part of it.
  if is_apologizing and @visit.stage != :apology and not is_held { @kappa.press = 0 }
}

// The night a tick later, for claims, which can't call `step`. To a proof, this is none if the step
// doesn't return, as when the count of ticks overflows.
pub fn Night.after_tick(self, is_held: Bool) -> Night? {
  var night = copy self
  night.step(is_held)
  night
}

// The night after the button has been held, or left alone, for this many ticks.
pub spec fn Night.after_ticks(self, is_held: Bool, ticks: Int) -> Night? {
  if ticks <= 0 { return self }
  (try @after_ticks(is_held, ticks - 1)).after_tick(is_held)
}

spec fn still_owes(before: Night, after: Night) -> Bool {
  after.visit.is_owed_a_bow()
    and after.visit.number == before.visit.number
    and after.visit.bows_made == before.visit.bows_made
}

spec fn ticks_answered(before: Night, after: Night) -> Int {
  is_answering = before.visit.stage == :bowing and after.kappa.bend >= before.visit.bow().depth
  if is_answering { before.visit.answered_for + after.now - before.now } else { 0 }
}

spec fn returns_the_bow(before: Night, after: Night) -> Bool {
  ticks_answered(before, after) == before.visit.bow().hold
}

spec fn apologizes(before: Night, after: Night) -> Bool {
  before.visit.stage == :apology and after.kappa.bend == full_bend
}
