import ../rules/answer { model_holds }
import ../rules/night { Night }
import ../rules/playing { model_game }
import ./backdrop { backdrop }
import ./reading { Area, shows, spots }

// Among other things, this finds any word that the font lacks a letter for.
test "every guest's visit can be drawn, whether it's answered or not" {
  (number, is_answered) = (each(0..8), each(true, false))
  var game = Game { night: Night(first_guest: number) }
  var picture = backdrop(216)
  while game.night.visit.number == number {
    _ = game.step(is_answered and model_holds(game.night.visit))
    if game.night.visit.stage_age % 60 == 0 { draw_scene(edit picture, game, game.night.now) }
  }

  expect Set.of(picture.pixels).size == 8
}

test "the drops glint with each firework in turn" {
  expect [39, 40, 103, 104, 168].map(glint_at) == [:red, :gold, :gold, :pink, :green]
}

test "the whole scene has the signal, the score and the goldfish" {
  var picture = backdrop(216)
  draw_scene(edit picture, model_game(10, :signaling), 0)
  expect shows(picture, "DEEP BOW", :ink) and shows(picture, "1210", :gold)
  expect spots(picture, Area { x: -73, y: 166, across: 38, down: 8 }, :red).size > 30
}
