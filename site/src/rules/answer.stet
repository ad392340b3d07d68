// The model answer to a bow, and the proof that every signal leaves time to give it.
import ./guests { Bow, Guest, Round, bow_of, time_to_notice, time_to_press_again }
import ./kappa { full_bend, spring_speed }
import ./night { Night }
import ./timeline { FrameTime, Timeline, keep_button }
import ./toss { Power, Toss }
import ./visit { Visit }
import ./water { longest_flight }

// Wait, dip, let go for `time_to_press_again`, and then bow, each for this many ticks.
pub data Answer { wait: Int, dip: Power, bow: Int }

// It's timed to reach its depth just as the guest bows. Where a late round's count is too quick for
// that, it begins as soon as the signal is noticed, and gets there while the guest waits.
pub fn answer_to(bow: Bow) -> Answer {
  claim terminates
  claim never panics

  dip = bow.toss_needed().power
  Answer {
    wait: max(bow.warning() - bow.depth - time_to_press_again - dip, time_to_notice),
    dip,
    bow: bow.depth + bow.hold,
  }
}

// Whether the model answer has the button down for the next tick. The title screen plays by this.
pub fn model_holds(visit: Visit) -> Bool {
  if visit.stage != :signaling { return visit.stage == :bowing }
  answer = answer_to(visit.bow())
  since_dip = visit.stage_age - answer.wait
  0 <= since_dip < answer.dip or since_dip >= answer.dip + time_to_press_again
}

// The same for Show me, but the child gets one plain nod, which goes on long enough to be seen.
pub fn shown_holds(visit: Visit) -> Bool {
  if visit.guest() != :child { return model_holds(visit) }
  visit.stage == :bowing or (visit.stage == :pleased and visit.stage_age < 9)
}

// Nobody has to touch the button in the first half second of a signal.
pub proof fn there_is_time_to_notice(guest: Guest, round: Round) {
  claim answer_to(bow_of(guest, round)).wait >= time_to_notice
}

// Plays the model answer by the button alone. The claims hold for every guest in every round,
// whatever happened earlier in the night.
pub fn give_answer(edit night: Night) {
  require night.visit.has_just_entered(:signaling) and night.water.in_dish > 0
  claim night.bows_returned == old night.bows_returned + 1
  claim night.water.in_dish == old night.water.in_dish
  claim after_answer(old night, night.now - old night.now) == night
  claim terminates

  answer = answer_to(night.visit.bow())
  wait_upright(edit night, answer.wait)
  dip(edit night, answer.dip)
  spring_up(edit night, Toss { power: answer.dip })
  bow_beneath(edit night, answer.bow)
  rise_and_catch(edit night)
}

// The same answer works on the timeline that the page plays, at any frame rate.
pub fn give_answer_in_real_time(edit timeline: Timeline, frame_time: FrameTime) {
  proved require timeline.is_up_to_date()
  require timeline.game.night.visit.has_just_entered(:signaling)
  require timeline.game.night.water.in_dish > 0
  claim timeline.game.night.bows_returned == old timeline.game.night.bows_returned + 1
  claim timeline.game.night.water.in_dish == old timeline.game.night.water.in_dish

  var answered = copy timeline.game.night
  give_answer(edit answered)

  answer = answer_to(timeline.game.night.visit.bow())
  keep_button(edit timeline, false, answer.wait, frame_time)
  keep_button(edit timeline, true, answer.dip, frame_time)
  keep_button(edit timeline, false, time_to_press_again, frame_time)
  keep_button(edit timeline, true, answer.bow, frame_time)
  keep_button(edit timeline, false, answered.now - timeline.game.night.now, frame_time)
}

// The night after the model answer and the rest that follows it, which take this many ticks in all.
spec fn after_answer(night: Night, ticks: Int) -> Night? {
  answer = answer_to(night.visit.bow())
  waited = try night.after_ticks(false, answer.wait)
  dipped = try waited.after_ticks(true, answer.dip)
  tossed = try dipped.after_ticks(false, time_to_press_again)
  bowed = try tossed.after_ticks(true, answer.bow)
  rest = night.now + ticks - bowed.now
  if rest > 0 { bowed.after_ticks(false, rest) } else { none }
}

// Nothing has happened since `before`, but that the signal has gone on for this many ticks.
spec fn signal_went_on(before: Night, night: Night, ticks: Int) -> Bool {
  is_unspoiled(before, night, ticks)
    and night.visit.stage == :signaling
    and night.visit.stage_age == before.visit.stage_age + ticks
    and night.bows_returned == before.bows_returned
}

// This many ticks have passed since `before`, with the same guest and no spill.
spec fn is_unspoiled(before: Night, night: Night, ticks: Int) -> Bool {
  night.now == before.now + ticks
    and night.visit.number == before.visit.number
    and night.water.kept() == before.water.kept()
}

spec fn signal_left(night: Night) -> Int {
  if night.visit.stage == :signaling {
    night.visit.bow().warning() - night.visit.stage_age
  } else {
    0
  }
}

// All the water is overhead, and none will land within this many ticks.
spec fn is_aloft_for(night: Night, ticks: Int) -> Bool {
  night.water.in_dish == 0
    and night.water.kept() > 0
    and every drop in night.water.tossed { drop.lands_at > night.now + ticks }
}

spec fn is_all_in_dish(night: Night) -> Bool {
  night.water.in_dish > 0 and night.water.tossed.is_empty()
}

fn wait_upright(edit night: Night, ticks: Int) {
  proved require 0 <= ticks < signal_left(night)
  proved require is_all_in_dish(night) and night.kappa.is_upright()
  claim signal_went_on(old night, night, ticks)
  claim is_all_in_dish(night) and night.kappa.is_upright()
  claim (old night).after_ticks(false, ticks) == night

  for done in 0..ticks {
    invariant (old night).after_ticks(false, done) == night
    invariant signal_went_on(old night, night, done)
    invariant is_all_in_dish(night) and night.kappa.is_upright()

    night.step(false)
  }
}

fn dip(edit night: Night, ticks: Power) {
  proved require ticks < signal_left(night)
  proved require is_all_in_dish(night) and night.kappa.is_upright()
  claim signal_went_on(old night, night, ticks)
  claim is_all_in_dish(night) and night.kappa.bend == ticks and night.kappa.press == ticks
  claim (old night).after_ticks(true, ticks) == night

  for done in 0..ticks {
    invariant (old night).after_ticks(true, done) == night
    invariant is_all_in_dish(night) and night.kappa.bend == done and night.kappa.press == done

    night.step(true)
  }
}

fn spring_up(edit night: Night, toss: Toss) {
  proved require time_to_press_again < signal_left(night) and is_all_in_dish(night)
  proved require night.kappa.bend == toss.power and night.kappa.press == toss.power
  claim signal_went_on(old night, night, time_to_press_again)
  claim is_aloft_for(night, toss.air_time() - time_to_press_again) and night.kappa.is_upright()
  claim (old night).after_ticks(false, time_to_press_again) == night

  night.step(false)
  for done in 1..time_to_press_again {
    invariant (old night).after_ticks(false, done) == night
    invariant signal_went_on(old night, night, done)
    invariant is_aloft_for(night, toss.air_time() - done) and night.kappa.press == 0
    invariant night.kappa.bend <= max(full_bend - spring_speed * done, 0)

    night.step(false)
  }
}

// The water has to stay up for this many ticks after a bow, while he rises past the brim.
const time_to_level = 4

fn bow_beneath(edit night: Night, ticks: Int) {
  spec bow = old night.visit.bow()
  spec until_bow = signal_left(old night)
  proved require 0 < until_bow <= bow.depth <= until_bow + bow.patience
  proved require ticks == bow.depth + bow.hold
  proved require is_aloft_for(night, ticks + time_to_level) and night.kappa.is_upright()
  claim is_unspoiled(old night, night, ticks) and is_aloft_for(night, time_to_level)
  claim night.visit.stage == :pleased and night.bows_returned == old night.bows_returned + 1
  claim (old night).after_ticks(true, ticks) == night

  // If the guest is already waiting, the tick on which he gets down counts toward the bow.
  spec counts_from = max(until_bow, bow.depth - 1)
  spec pleased_at = counts_from + bow.hold
  for done in 0..ticks {
    invariant (old night).after_ticks(true, done) == night
    invariant is_unspoiled(old night, night, done)
    invariant is_aloft_for(night, ticks + time_to_level - done)
    invariant night.kappa.bend == min(done, full_bend)
    invariant night.bows_returned
      == old night.bows_returned + (if done >= pleased_at { 1 } else { 0 })
    invariant if done < until_bow {
      signal_went_on(old night, night, done)
    } else if done < pleased_at {
      night.visit.stage == :bowing
        and night.visit.stage_age == done - until_bow
        and night.visit.answered_for == max(done - counts_from, 0)
    } else {
      night.visit.stage == :pleased and night.visit.stage_age == done - pleased_at
    }

    night.step(true)
  }
}

fn rise_and_catch(edit night: Night) {
  proved require is_aloft_for(night, time_to_level) and night.visit.stage == :pleased
  claim night.water.in_dish == old night.water.kept()
  claim night.bows_returned == old night.bows_returned
  claim night.now > old night.now
    and (old night).after_ticks(false, night.now - old night.now) == night

  while not night.water.tossed.is_empty() {
    spec done = night.now - old night.now

    decreases longest_flight - done
    invariant done >= 0 and (old night).after_ticks(false, done) == night
    invariant every drop in night.water.tossed {
      night.now < drop.lands_at < old night.now + longest_flight
    }

    invariant night.water.in_dish == 0 or night.kappa.press == 0
    invariant night.water.kept() == old night.water.kept()
    invariant night.bows_returned == old night.bows_returned
    invariant night.water.tossed.is_empty()
      or night.visit.stage is :pleased | :arriving | :turning_back | :done
    invariant night.kappa.bend <= max(full_bend - spring_speed * done, 0)
    invariant done >= time_to_level or is_aloft_for(night, time_to_level - done)

    night.step(false)
  }
}
