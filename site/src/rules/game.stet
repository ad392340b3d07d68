// A night, with the applause and the gifts that it earns. Neither has any effect on the night.
import ./events { Event, events_between }
import ./gifts { Gifts }
import ./night { Night }
import ./score { Score }

pub data Game { night: Night = Night(), gifts: Gifts = Gifts {}, score: Score = Score {} }

pub fn Game.step(edit self, is_held: Bool) -> List<Event> {
  // The night gets the button just as it is, so all that's proved of a night holds in a game.
  claim (old @night).after_tick(is_held) == @night

  // The page hears that the night has ended on the tick that it does, and on no other.
  claim result.has(:dried_up) == (@night.is_over() and not (old @night).is_over())

  // A goldfish stays for good.
  claim @gifts.goldfish >= old @gifts.goldfish

  if @night.is_over() { return [] }
  before = copy self
  @night.step(is_held)
  @gifts.land(@night.now)

  var events = events_between(before.night, @night)
  for _ in before.gifts.goldfish..@gifts.goldfish { events.push(:got_goldfish) }
  for event in events {
    @gifts.note(event, @night.now)
    @score.note(event)
  }

  events
}
