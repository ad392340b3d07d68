import ../rules/answer { model_holds }
import ../rules/guests { Guest }
import ../rules/night { Night }
import ../rules/playing { listed_beat, model_game, play, play_from_lamp, played_try }
import ../rules/practice { Lesson }
import ./backdrop { backdrop }
import ./picture { Color }
import ./reading { Area, lamp_places, shows, sketch, spots }

// Among other things, this finds any word that the font lacks a letter for.
test "every guest's visit can be drawn, whether it's answered or not" {
  (number, is_answered) = (each(0..8), each(true, false))
  var game = Game { night: Night(first_guest: number) }
  var picture = backdrop(216)
  while game.night.visit.number == number {
    _ = game.step(is_answered and model_holds(game.night.visit))
    if game.night.visit.stage_age % 60 == 0 { draw_scene(edit picture, game, game.night.now) }
  }

  expect Set.of(picture.pixels).size == 8
}

test "the drops glint with each firework in turn" {
  expect [39, 40, 103, 104, 168].map(glint_at) == [:red, :gold, :gold, :pink, :green]
}

fn scene_of(game: Game, clock: Int) -> Picture {
  var picture = Picture(480)
  draw_scene(edit picture, game, clock)
  picture
}

// The color of the shell that has just burst is the one that the sky has gained most of.
fn newest_color_in_sky(clock: Int) -> Color {
  var before = Picture(480), after = Picture(480)
  draw_fireworks(edit before, clock - 20)
  draw_fireworks(edit after, clock)
  bright: List<Color> = [:red, :pink, :gold, :green]
  bright.max_by(color => after.pixels.count(c => c == color) - before.pixels.count(c => c == color))
    else panic("no colors")
}

fn glint_spots(night: Night) -> List<(Int, Int)> {
  var picture = Picture(216)
  draw_airborne_water(edit picture, night, :red)
  spots(picture, Area { x: -108, y: 0, across: 216, down: 270 }, :red)
}

test "in the whole scene, the airborne drops take the color of each firework that bursts" {
  // A shell bursts at tick 40, and every 64 ticks after that.
  clock = 40 + 64 * each(0..8) + 16
  var game = Game {}
  play(edit game, true, each(10, 20))
  play(edit game, false, 50)
  scene = scene_of(game, clock)
  glints = glint_spots(game.night).map(((x, y)) => scene.at(x, y))
  expect glints.size > 30 and Set.of(glints) == Set.of([newest_color_in_sky(clock)])
}

test "in the whole scene, every guest in every round lights three lamps in turn before bowing" {
  var game = Game { night: Night(first_guest: each(0..96)) }
  play(edit game, false, 80)
  for lit in 1..=3 {
    scene = scene_of(game, 0)
    expect lamp_places.count(((x, y)) => scene.at(x, y) == :red) == lit
    play(edit game, false, listed_beat(game.night.visit.number))
  }

  expect game.night.visit.has_just_entered(:bowing)
}

test "the whole scene has the signal, the score and the goldfish" {
  var picture = backdrop(216)
  draw_scene(edit picture, model_game(10, :signaling), 0)
  expect shows(picture, "DEEP BOW", :ink) and shows(picture, "1210", :gold)
  expect spots(picture, Area { x: -73, y: 166, across: 38, down: 8 }, :red).size > 30
}

test "a try is marked as practice, shows no applause, and keeps its round to the end" {
  var game = Lesson { guest: :mayor, round: 1 }.new_try()
  play_from_lamp(edit game, [60, 18, 12, 138])
  pleased = scene_of(game, 0)
  expect shows(pleased, "THANKS!", :ink) and not shows(pleased, "+100", :ink)
  expect shows(pleased, "PRACTICE", :green)
  expect spots(pleased, Area { x: -240, y: 252, across: 480, down: 18 }, :gold).is_empty()
  play(edit game, false, 200)
  expect game.night.is_over() and shows(scene_of(game, 0), "ROUND 1", :cream)
}

test "nobody else is seen in a try, and its guest is still there at the end" {
  lesson = Lesson { guest: Guest.all[each(0..8)], round: 2 }
  (first, last) = (scene_of(lesson.new_try(), 0), scene_of(played_try(lesson, []), 0))
  line = Area { x: 100, y: 200, across: 140, down: 45 }
  for scene in [first, last] {
    expect spots(scene, line, :ink).size == line.across * line.down
  }

  guest = Area { x: 52, y: 200, across: 30, down: 40 }
  expect sketch(last, guest) == sketch(first, guest) and spots(last, guest, :ink).size < 1000
}

test "he ends a clean try on his feet" {
  cook = Lesson { guest: :cook, round: 1 }
  body = Area { x: -90, y: 195, across: 80, down: 45 }
  expect sketch(scene_of(played_try(cook, [60, 12, 12, 42]), 0), body)
    == sketch(scene_of(Game {}, 0), body)
}
