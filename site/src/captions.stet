// The line under the picture, and what a screen reader is told besides.
import ./best_night
import ./play
import ./rules/guests { Guest, hurry_in, round_of }
import ./rules/practice { is_clean_try, lesson_count }
import ./rules/spills { Spills }
import ./rules/visit { Visit }
import ./saved

pub live line = match play.phase {
  :title =>
    "Hold to bend, and let go to spring up. Toss the water, bow beneath it, and rise for the catch."
  :showing | :show_paused => "Practice: Watch when he holds the button, and when he lets go."
  :playing | :paused if play.is_practice =>
    "Practice: {caption_for(play.timeline.game.night.visit, is_try: true)}"
  :playing | :paused => caption_for(play.timeline.game.night.visit)
  :ending | :over => summary()
  :picking => "Pick a guest and a round to practice. Three clean tries in a row earn a stamp. You have {saved.stamps.size} of {lesson_count}."
  :ready => "Practice: Press to try {play.lesson.guest.title} in round {play.lesson.round}."
  :judging | :judged => "Practice: {verdict_on_try()}"
}

pub live account = if play.phase.has_ended() { account_of(play.timeline.game.spills) } else { "" }

// In the first round this teaches the game, a guest at a time.
fn caption_for(visit: Visit, is_try: Bool = false) -> Text {
  guest = visit.guest()
  if visit.stage is :slighted | :apology {
    return "He has kept {guest.title} waiting, and can't help bowing in apology."
  }

  if visit.is_second_bow() { return "Wait for it. She always bows twice." }
  round = round_of(visit.number)
  if hurry_in(round) > 0 {
    return "The festival is closing, and the guests are counting faster. Start sooner!"
  }

  match round {
    1 => lesson_from(guest, is_try)
    2 => "Here is {guest.title} again, with a little less patience."
    3..=4 if guest == :child => "The child still needs only a nod, but she won't wait long."
    3..=4 => "Bows get longer as the night goes on. Toss before {guest.title} bows."
    else => "It's late, and {guest.title} will hardly wait. Be down as the bow comes."
  }
}

// A try has no applause to speak of.
table lesson_from(guest: Guest, is_try: Bool) -> Str {
  :child       | _     => "A child needs only a nod. When she bows, press and let go."
  :cook        | _     => "On the third lamp, press briefly to toss. Then hold to bow, and let go to catch."
  :dancer      | _     => "A longer dip tosses higher. Reach the arrows, and bow until the bar is full."
  :grandmother | _     => "Grandmother has known him since he was an egg. Dip, let go, bow, catch."
  :fox         | true  => "The fox counts quickly. Dip, let go, bow, catch."
  :fox         | false => "The fox counts quickly. Every third bow without a spill raises the applause."
  :monk        | _     => "The monk takes his time. Don't toss too soon."
  :wrestler    | _     => "The wrestler wants a deep bow. Toss high, but don't dip so far that it pours."
  :mayor       | _     => "The mayor! Only a toss above the lanterns will last through this bow."
}

fn summary() -> Text {
  game = play.timeline.game
  bows = game.night.bows_returned.with_noun("bow", "bows")
  verdict = if best_night.is_new_best {
    "That's your best night yet!"
  } else {
    "Your best is {saved.best_applause}."
  }

  "He returned {bows}, for {game.score.applause} applause. {verdict}"
}

fn verdict_on_try() -> Text {
  night = play.timeline.game.night
  if not is_clean_try(night) {
    return "He lost {night.water.on_ground.with_noun("drop", "drops")}, so he has none in a row."
  }

  stamp = if play.practice.has_earned_stamp() { " The stamp is yours!" } else { "" }
  "A clean try! That's {play.in_a_row} in a row.{stamp}"
}

// A card's reasons and advice, for a screen reader.
fn account_of(spills: Spills) -> Text {
  costliest = spills.costliest() else return ""
  reasons = spills.tally().map(((reason, drops)) => "{reason.label} {drops}").join(", ")
  "Drops lost: {reasons}. {costliest.advice}"
}
