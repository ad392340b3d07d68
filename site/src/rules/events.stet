// The things that happen in a tick, for the score, the gifts and the sound to follow.
import ./guests { Guest }
import ./night { Night }
import ./visit { Visit }
import ./water { Tossed }

pub type Event =
  // A toss is told by the last of its drops.
  | tossed(Tossed)
  | caught(in_dish: Int)
  | spilled
  | beat(Int)
  | bowed(Guest)
  | pleased(Guest)
  | slighted
  | got_goldfish
  | dried_up

pub spec fn is_high_toss(event: Event) -> Bool { event is :tossed(drop) and drop.toss.is_high() }

pub spec fn is_pleased(event: Event) -> Bool { event is :pleased(_) }

pub fn events_between(before: Night, after: Night) -> List<Event> {
  claim result.has(:dried_up) == after.water.is_dry()
  claim every event in result {
    if event is :tossed(drop) { drop.lands_at > after.now }
  }

  spec is_high =
    after.water.tossed.last() is some(last) and last.left_at == after.now and last.toss.is_high()
  claim result.count(is_high_toss) == (if is_high { 1 } else { 0 })

  claim result.has(:spilled) == (after.water.kept() < before.water.kept())
  claim result.has(:beat(0)) == after.visit.has_just_entered(:signaling)

  // A signal keeps one steady beat. A lamp sounds on each of the three, and at no other time.
  spec visit = after.visit
  claim every lamp in 0..3 {
    result.has(:beat(lamp))
      == (visit.stage == :signaling and visit.stage_age == lamp * visit.bow().beat)
  }

  claim result.has(:slighted) == after.visit.has_just_entered(:slighted)
  claim result.count(is_pleased) == (if after.visit.has_just_entered(:pleased) { 1 } else { 0 })

  var events = List<Event>()
  if after.water.tossed.last() is some(drop) and drop.left_at == after.now {
    events.push(:tossed(drop))
  }

  if after.water.in_dish > before.water.in_dish { events.push(:caught(after.water.in_dish)) }
  if after.water.kept() < before.water.kept() { events.push(:spilled) }
  if guest_event(after.visit) is some(event) { events.push(event) }
  if after.water.is_dry() { events.push(:dried_up) }
  events
}

fn guest_event(visit: Visit) -> Event? {
  (guest, beat) = (visit.guest(), visit.bow().beat)
  match visit.stage {
    :signaling if visit.stage_age % beat == 0 => :beat(visit.stage_age / beat)
    :bowing if visit.stage_age == 0 => :bowed(guest)
    :pleased if visit.stage_age == 0 => :pleased(guest)
    :slighted if visit.stage_age == 0 => :slighted
    else => none
  }
}
