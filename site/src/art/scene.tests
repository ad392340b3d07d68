import ../rules/answer { model_holds }
import ../rules/night { Night }
import ../rules/playing { model_game, play }
import ./backdrop { backdrop }
import ./picture { Color }
import ./reading { Area, shows, spots }

// Among other things, this finds any word that the font lacks a letter for.
test "every guest's visit can be drawn, whether it's answered or not" {
  (number, is_answered) = (each(0..8), each(true, false))
  var game = Game { night: Night(first_guest: number) }
  var picture = backdrop(216)
  while game.night.visit.number == number {
    _ = game.step(is_answered and model_holds(game.night.visit))
    if game.night.visit.stage_age % 60 == 0 { draw_scene(edit picture, game, game.night.now) }
  }

  expect Set.of(picture.pixels).size == 8
}

test "the drops glint with each firework in turn" {
  expect [39, 40, 103, 104, 168].map(glint_at) == [:red, :gold, :gold, :pink, :green]
}

fn scene_of(game: Game, clock: Int) -> Picture {
  var picture = Picture(480)
  draw_scene(edit picture, game, clock)
  picture
}

// The color of the shell that has just burst is the one that the sky has gained most of.
fn newest_color_in_sky(clock: Int) -> Color {
  var before = Picture(480), after = Picture(480)
  draw_fireworks(edit before, clock - 20)
  draw_fireworks(edit after, clock)
  bright: List<Color> = [:red, :pink, :gold, :green]
  bright.max_by(color => after.pixels.count(c => c == color) - before.pixels.count(c => c == color))
    else panic("no colors")
}

fn glint_spots(night: Night) -> List<(Int, Int)> {
  var picture = Picture(216)
  draw_airborne_water(edit picture, night, :red)
  spots(picture, Area { x: -108, y: 0, across: 216, down: 270 }, :red)
}

test "in the whole scene, the airborne drops take the color of each firework that bursts" {
  // A shell bursts at tick 40, and every 64 ticks after that.
  clock = 40 + 64 * each(0..8) + 16
  var game = Game {}
  play(edit game, true, each(10, 20))
  play(edit game, false, 50)
  scene = scene_of(game, clock)
  glints = glint_spots(game.night).map(((x, y)) => scene.at(x, y))
  expect glints.size > 30 and Set.of(glints) == Set.of([newest_color_in_sky(clock)])
}

test "in the whole scene, every guest in every round lights three lamps in turn before bowing" {
  var game = Game { night: Night(first_guest: each(0..56)) }
  play(edit game, false, 80)
  for lit in 1..=3 {
    scene = scene_of(game, 0)
    expect [46, 60, 74].count(x => scene.at(x, 128) == :red) == lit
    play(edit game, false, game.night.visit.guest().beat)
  }

  expect game.night.visit.has_just_entered(:bowing)
}

test "the whole scene has the signal, the score and the goldfish" {
  var picture = backdrop(216)
  draw_scene(edit picture, model_game(10, :signaling), 0)
  expect shows(picture, "DEEP BOW", :ink) and shows(picture, "1210", :gold)
  expect spots(picture, Area { x: -73, y: 166, across: 38, down: 8 }, :red).size > 30
}
