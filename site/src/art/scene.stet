// Puts the whole picture together, from back to front.
import ./fireworks { draw_fireworks }
import ./lights { draw_blossom, draw_lanterns, draw_river }
import ./picture { Picture }

// The festival has a `clock` of its own, in ticks, since it carries on when the night is over.
pub fn draw_scene(edit picture: Picture, clock: Int) {
  draw_fireworks(edit picture, clock)
  draw_blossom(edit picture, clock)
  draw_lanterns(edit picture, clock)
  draw_river(edit picture, clock)
}
