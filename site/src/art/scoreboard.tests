import ../rules/playing { model_game, play }
import ./reading { Area, shows, sketch, spots }

fn scoreboard_of(game: Game, width: Int) -> Picture {
  var picture = Picture(width)
  draw_scoreboard(edit picture, game)
  picture
}

test "after a faultless first round, the scoreboard has its figures" {
  picture = scoreboard_of(model_game(8, :signaling), 480)
  expect shows(picture, "60", :water) and shows(picture, "ROUND 2", :cream)
  expect shows(picture, "APPLAUSE 890", :gold) and shows(picture, "x4", :pink)
  expect not shows(picture, "ROUND 1", :cream) and not shows(picture, "89", :gold)
}

test "water that's been tossed still counts, and water that's been poured doesn't" {
  var game = model_game(1, :signaling)
  play(edit game, true, 31)
  play(edit game, false, 1)
  expect shows(scoreboard_of(game, 216), "57", :water)
    and shows(scoreboard_of(game, 216), "10", :gold)

  wide = scoreboard_of(game, 480)
  expect spots(wide, Area { x: -175, y: 260, across: 100, down: 1 }, :water).size == 57
  expect sketch(wide, Area { x: -189, y: 257, across: 11, down: 7 }) == [
    "wwwww.wwwww",
    "w.........w",
    "wwww.....w.",
    "....w...w..",
    "....w...w..",
    "w...w...w..",
    ".www....w..",
  ]
}

test "the count of drops turns red at 12" {
  (drops, color) = each((13, Color.water), (12, Color.red))
  var game = Game {}
  while game.night.water.kept() > drops { play(edit game, true, 1) }
  expect shows(scoreboard_of(game, 216), "{drops}", color)
}
