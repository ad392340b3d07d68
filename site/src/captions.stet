// The line under the picture. In the first round it teaches the game, a guest at a time.
import ./rules/guests { Guest, hurry_in, round_of }
import ./rules/spills { Spills }
import ./rules/visit { Visit }

pub fn caption_for(visit: Visit, is_try: Bool = false) -> Text {
  guest = visit.guest()
  if visit.stage is :slighted | :apology {
    return "He has kept {guest.title} waiting, and can't help bowing in apology."
  }

  if visit.is_second_bow() { return "Wait for it. She always bows twice." }
  round = round_of(visit.number)
  if hurry_in(round) > 0 {
    return "The festival is closing, and the guests are counting faster. Start sooner!"
  }

  match round {
    1 => lesson_from(guest, is_try)
    2 => "Here is {guest.title} again, with a little less patience."
    3..=4 if guest == :child => "The child still needs only a nod, but she won't wait long."
    3..=4 => "Bows get longer as the night goes on. Toss before {guest.title} bows."
    else => "It's late, and {guest.title} will hardly wait. Be down as the bow comes."
  }
}

// A try has no applause to speak of.
table lesson_from(guest: Guest, is_try: Bool) -> Str {
  :child       | _     => "A child needs only a nod. When she bows, press and let go."
  :cook        | _     => "On the third lamp, press briefly to toss. Then hold to bow, and let go to catch."
  :dancer      | _     => "A longer dip tosses higher. Reach the arrows, and bow until the bar is full."
  :grandmother | _     => "Grandmother has known him since he was an egg. Dip, let go, bow, catch."
  :fox         | true  => "The fox counts quickly. Dip, let go, bow, catch."
  :fox         | false => "The fox counts quickly. Every third bow without a spill raises the applause."
  :monk        | _     => "The monk takes his time. Don't toss too soon."
  :wrestler    | _     => "The wrestler wants a deep bow. Toss high, but don't dip so far that it pours."
  :mayor       | _     => "The mayor! Only a toss above the lanterns will last through this bow."
}

// A card's reasons and advice, for a screen reader.
pub fn account_of(spills: Spills) -> Text {
  costliest = spills.costliest() else return ""
  reasons = spills.tally().map(((reason, drops)) => "{reason.label} {drops}").join(", ")
  "Drops lost: {reasons}. {costliest.advice}"
}
