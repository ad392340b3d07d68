// A night, with the applause and the gifts that it earns, and the reasons for its spills. None of
// those has any effect on the night.
import ./events { Event, events_between, is_high_toss }
import ./gifts { Gifts }
import ./night { Night }
import ./score { Score, fit_in_one_tick }
import ./spills { Spills }
import ./toss { high_power, longest_dip }

pub data Game {
  night: Night = Night(),
  gifts: Gifts = Gifts {},
  score: Score = Score {},
  spills: Spills = Spills(),
}

pub fn Game.step(edit self, is_held: Bool) -> List<Event> {
  // The night gets the button just as it is, so all that's proved of a night holds in a game.
  claim (old @night).after_tick(is_held) == @night

  // The page hears that the dish has run dry on the tick that it does, and on no other.
  claim result.has(:dried_up) == (@night.water.is_dry() and not (old @night).water.is_dry())

  // Each high toss fetches one gift, and nothing else does. None is lost on the way down.
  claim @gifts.fetched()
    == old @gifts.fetched() + (if tosses_high(old @night, is_held) { 1 } else { 0 })
  claim if not (old @night).is_over() {
    every ride in @gifts.rides { ride.drop.lands_at > @night.now }
  }

  // Each drop that's poured or missed gets one reason, and nothing else gets any.
  claim @spills.losses.size - old @spills.losses.size
    == old @night.water.kept() - @night.water.kept()

  // The reasons go by the night alone, and by its latest first lamp.
  claim if not (old @night).is_over() {
    (old @spills).after_tick(old @night, @night) == @spills
      and (not @night.visit.has_just_entered(:signaling) or @spills.first_lamp_at == @night.now)
  }

  // A goldfish stays for good.
  claim @gifts.goldfish >= old @gifts.goldfish

  // A bow is clean from its first lamp until a drop is poured or missed.
  claim if not (old @night).is_over() {
    @score.is_bow_clean
      == (not loses_a_drop(old @night, @night)
        and (old @score.is_bow_clean or @night.visit.has_just_entered(:signaling)))
  }

  // Only a clean bow adds to the streak, and any spill resets it.
  claim if not (old @night).is_over() {
    @score.streak
      == if loses_a_drop(old @night, @night) or @night.visit.has_just_entered(:slighted) {
        0
      } else {
        old @score.streak
          + (if @score.is_bow_clean { @night.bows_returned - old @night.bows_returned } else { 0 })
      }
  }

  if @night.is_over() { return [] }
  before = copy self
  @night.step(is_held)
  @gifts.land(@night.now)
  @spills.note(before.night, @night)

  var events = events_between(before.night, @night)
  prove events.count(is_high_toss) == (if tosses_high(old @night, is_held) { 1 } else { 0 })
  for _ in before.gifts.goldfish..@gifts.goldfish { events.push(:got_goldfish) }
  @note(events)
  events
}

fn Game.note(edit self, events: [Event]) {
  proved require every event in events {
    if event is :tossed(drop) { drop.lands_at > @night.now }
  }

  proved require every ride in @gifts.rides { ride.drop.lands_at > @night.now }
  proved require fit_in_one_tick(events)
  claim identical(@night, old @night) and @gifts.goldfish == old @gifts.goldfish
  claim identical(@spills, old @spills)
  claim @gifts.fetched() == old @gifts.fetched() + events.count(is_high_toss)
  claim every ride in @gifts.rides { ride.drop.lands_at > @night.now }
  claim @score.follows(old @score, events)

  for done, event in events {
    invariant @score.follows(old @score, events[..done])

    @gifts.note(event, @night.now)
    @score.note(event)
  }
}

spec fn tosses_high(night: Night, is_held: Bool) -> Bool {
  not is_held
    and high_power <= night.kappa.press <= longest_dip
    and night.visit.stage != :apology
    and night.water.in_dish > 0
}

spec fn loses_a_drop(before: Night, after: Night) -> Bool {
  after.water.kept() < before.water.kept()
}
