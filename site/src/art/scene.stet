// Puts the whole picture together, from back to front.
import ../rules/game { Game }
import ./crowd { draw_crowd }
import ./cues { draw_cues }
import ./drops { draw_airborne_water, draw_pool, draw_puddle }
import ./fireworks { draw_fireworks, glint_at }
import ./kappa_figure { draw_kappa }
import ./keepsakes { draw_balloons, draw_keepsakes }
import ./lights { draw_blossom, draw_lanterns, draw_river }
import ./onlookers { draw_confetti, draw_onlookers }
import ./picture { Picture }
import ./reasons { draw_reasons }
import ./scoreboard { draw_scoreboard }

// The festival has a `clock` of its own, in ticks, since it carries on when the night is over.
pub fn draw_scene(edit picture: Picture, game: Game, clock: Int) {
  // The drops glint with the same fireworks that are in the sky.
  claim before draw_fireworks(_, drawn_at) { drawn_at == clock }
  claim before draw_airborne_water(_, _, glint) { glint_at(clock) returned glint }

  draw_fireworks(edit picture, clock)
  draw_blossom(edit picture, clock)
  draw_lanterns(edit picture, clock)
  draw_river(edit picture, clock)
  draw_onlookers(edit picture, game.night.visit, clock)
  draw_puddle(edit picture, game.night.water.on_ground)
  draw_crowd(edit picture, game.night, clock)
  draw_balloons(edit picture, game, clock)
  draw_kappa(edit picture, game.night)
  draw_pool(edit picture, game.night)
  draw_airborne_water(edit picture, game.night, glint_at(clock))
  draw_keepsakes(edit picture, game, clock)
  draw_scoreboard(edit picture, game)
  if game.night.is_over() { return }
  draw_confetti(edit picture, game.night.visit)
  draw_reasons(edit picture, game)
  draw_cues(edit picture, game)
}
