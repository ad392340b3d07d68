// The night that he plays by himself behind the title.
import ./answer { model_holds }
import ./game { Game }
import ./night { Night }
import ./timeline { Micros, Timeline }

// It skips the child, so that the first thing anyone sees is a toss, a bow and a catch.
pub fn demonstration() -> Game { Game { night: Night(first_guest: 1) } }

pub fn demonstrate(edit timeline: Timeline, time: Micros) {
  _ = timeline.advance_to(time)
  _ = timeline.set_button(model_holds(timeline.game.night.visit), time)

  // He only presses on a frame, so on a very slow screen even this night can run dry.
  if timeline.game.night.is_over() { timeline = Timeline(demonstration(), time) }
}
