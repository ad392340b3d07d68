import ../rules/kappa { Bend }
import ../rules/playing { model_game, play, play_from_lamp }
import ../rules/toss { Toss }
import ../rules/water { Tossed }
import ./cues { draw_cues }
import ./drops { flight_position }
import ./reading { Area, shows, spots }
import ./scene { draw_scene }

fn names(game: Game, words: Str) -> Bool {
  var picture = Picture(216)
  draw_scene(edit picture, game, 0)
  shows(picture, words, :ink)
}

test "a reason is named from the tick of its first drop until two seconds after its last" {
  var game = Game {}
  play(edit game, true, 24)
  expect not names(game, "HELD TOO LONG")
  play(edit game, true, 1)
  expect names(game, "HELD TOO LONG")
  play(edit game, false, 119)
  expect names(game, "HELD TOO LONG")
  play(edit game, false, 1)
  expect not names(game, "HELD TOO LONG")
}

test "a second reason doesn't replace the first" {
  var game = model_game(1, :signaling)
  play_from_lamp(edit game, [60, 3, 12, 70])
  expect names(game, "TOSSED LOW") and names(game, "ROSE LATE") and not names(game, "BOWED LATE")
}

// This has room for all six.
const tags = Area { x: tag_x - 43, y: 26, across: 87, down: 78 }

test "no cue is drawn where the tags go" {
  var game = model_game(each(1, 7), :signaling)
  play(edit game, true, each(1, 24, 30, 140))
  var picture = Picture(216)
  picture.box(-108, 0, 216, 270, :water)
  draw_cues(edit picture, game)
  expect spots(picture, tags, :water).size == tags.across * tags.down
}

test "no drop flies where the tags go" {
  toss = Toss { power: each(1..=24) }
  bend: Bend = each(1, 24, 30, 40)
  for rank in 0..60 {
    drop = Tossed { toss, rank, bend, left_at: 0, lands_at: toss.air_time() + rank * 2 / 3 }
    for now in 0..drop.lands_at {
      // A glint reaches this far from the middle of its drop.
      (x, y) = flight_position(drop, now)
      expect x + 3.5 < F64(tags.x) or y - 4.5 > F64(tags.y + tags.down)
    }
  }
}
