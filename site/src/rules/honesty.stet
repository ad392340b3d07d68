// The proof that practice is honest. The page never calls these.
part of spills

// Take a try and a night at the first lamp of the same bow, each with a full dish, whatever came
// before. However the button is pressed, they have the same tosses, spills and reasons, tick for
// tick, until one of them ends or the night's next guest lights a lamp.
pub fn play_side_by_side(edit tried: Game, edit real: Game, button: [Bool]) {
  require is_at_first_lamp(tried) and is_at_first_lamp(real)
  require tried.night.is_try and not real.night.is_try
  require are_visits_alike(tried.night.visit, real.night.visit)
  spec delay = old real.night.now - old tried.night.now
  claim look_alike(tried, real, delay)

  for is_held in button {
    invariant look_alike(tried, real, delay) and not real.night.is_try
    invariant has_moved_on(tried.night, real.night) or will_go_alike(tried, real, delay)

    if tried.night.is_over() or real.night.is_over() or has_moved_on(tried.night, real.night) {
      return
    }

    step_both(edit tried, edit real, is_held)
  }
}

fn is_at_first_lamp(game: Game) -> Bool {
  game.night.visit.has_just_entered(:signaling)
    and game.spills.first_lamp_at == game.night.now
    and game.night.water.in_dish == 60
    and game.spills.losses.is_empty()
}

fn has_moved_on(tried: Night, real: Night) -> Bool {
  tried.is_guest_done() and real.visit.has_just_entered(:signaling)
}

// The second game is `delay` ticks older, and that's all that differs in him and the water.
spec fn look_alike(one: Game, other: Game, delay: Int) -> Bool {
  move_alike(one.night, other.night, delay) and are_lost_alike(one.spills, other.spills, delay)
}

spec fn will_go_alike(one: Game, other: Game, delay: Int) -> Bool {
  are_visits_alike(one.night.visit, other.night.visit)
    and remember_alike(one.spills, other.spills, one.night, delay)
}

spec fn move_alike(one: Night, other: Night, delay: Int) -> Bool {
  other.now == one.now + delay
    and other.kappa == one.kappa
    and other.water.in_dish == one.water.in_dish
    and fly_alike(one.water.tossed, other.water.tossed, delay)
}

spec fn fly_alike(one: [Tossed], other: [Tossed], delay: Int) -> Bool {
  other.size == one.size and every i in 0..one.size { is_same_flight(one[i], other[i], delay) }
}

spec fn is_same_flight(one: Tossed, other: Tossed, delay: Int) -> Bool {
  other.toss == one.toss
    and other.left_at == one.left_at + delay
    and other.lands_at == one.lands_at + delay
}

spec fn are_lost_alike(one: Spills, other: Spills, delay: Int) -> Bool {
  other.losses.size == one.losses.size and every i in 0..one.losses.size {
    other.losses[i].reason == one.losses[i].reason
      and other.losses[i].at == one.losses[i].at + delay
  }
}

// A guest's age only says where they've walked to. Where a try's guest is done, a night's next
// guest is walking up, and neither wants anything of him.
fn are_visits_alike(tried: Visit, real: Visit) -> Bool {
  Visit { ..tried, age: real.age } == real or (tried.stage == :done and real.stage == :arriving)
}

// What's remembered of an earlier visit may differ, since it no longer bears on any drop.
spec fn remember_alike(one: Spills, other: Spills, night: Night, delay: Int) -> Bool {
  is_pressing = night.kappa.press > 0
  other.first_lamp_at == one.first_lamp_at + delay
    and (not is_pressing or other.has_water_come_down == one.has_water_come_down)
    and if not night.water.tossed.is_empty() or (is_pressing and one.has_water_come_down) {
      one.latest_toss is some(a) and other.latest_toss is some(b) and is_same_flight(a, b, delay)
    }
}

fn step_both(edit tried: Game, edit real: Game, is_held: Bool) {
  spec delay = old real.night.now - old tried.night.now
  proved require look_alike(tried, real, delay) and will_go_alike(tried, real, delay)
  proved require not (tried.night.is_over() or real.night.is_over() or real.night.is_try)
  claim look_alike(tried, real, delay) and not real.night.is_try
  claim has_moved_on(tried.night, real.night) or will_go_alike(tried, real, delay)

  var one = copy tried, other = copy real
  step_nights(edit one.night, edit other.night, is_held)
  note_both(edit one.spills, edit other.spills, (tried.night, real.night), (one.night, other.night))
  _ = tried.step(is_held)
  _ = real.step(is_held)
}

fn step_nights(edit tried: Night, edit real: Night, is_held: Bool) {
  spec delay = old real.now - old tried.now
  proved require move_alike(tried, real, delay) and are_visits_alike(tried.visit, real.visit)
  proved require not (tried.is_over() or real.is_over() or real.is_try)
  claim move_alike(tried, real, delay)
  claim has_moved_on(tried, real) or are_visits_alike(tried.visit, real.visit)
  claim (old tried).after_tick(is_held) == tried and (old real).after_tick(is_held) == real

  var kappa = copy tried.kappa, one = copy tried.water, other = copy real.water
  if kappa.step(is_held or tried.visit.stage == :apology) is some(toss) {
    one.throw(toss, kappa.bend, tried.now + 1)
    other.throw(toss, kappa.bend, real.now + 1)
  }

  tried.step(is_held)
  real.step(is_held)
  proof land_alike(one.tossed, other.tossed, tried.now, real.now)
  prove tried.water.tossed == one.tossed.filter(drop => drop.lands_at > tried.now)
  prove real.water.tossed == other.tossed.filter(drop => drop.lands_at > real.now)
}

proof fn land_alike(one: [Tossed], other: [Tossed], now: Int, later: Int) {
  require fly_alike(one, other, later - now)
  claim fly_alike(
    one.filter(drop => drop.lands_at > now),
    other.filter(drop => drop.lands_at > later),
    later - now,
  )

  if one.size > 0 {
    land_alike(one[..one.size - 1], other[..other.size - 1], now, later)
  }
}

fn note_both(edit one: Spills, edit other: Spills, before: (Night, Night), after: (Night, Night)) {
  spec delay = before.1.now - before.0.now
  proved require move_alike(before.0, before.1, delay) and move_alike(after.0, after.1, delay)
  proved require are_visits_alike(before.0.visit, before.1.visit)
  proved require are_visits_alike(after.0.visit, after.1.visit)
    or after.0.water.kept() == before.0.water.kept()
  proved require are_lost_alike(one, other, delay) and remember_alike(one, other, before.0, delay)
  proved require after.0.kappa.press <= before.0.kappa.press + 1
  proved require if before.0.water.tossed.is_empty() {
    every drop in after.0.water.tossed { drop.left_at == after.0.now }
  }

  claim (old one).after_tick(before.0, after.0) == one
  claim (old other).after_tick(before.1, after.1) == other
  claim are_lost_alike(one, other, delay)
  claim if are_visits_alike(after.0.visit, after.1.visit) {
    remember_alike(one, other, after.0, delay)
  }

  one.note(before.0, after.0)
  other.note(before.1, after.1)
}
