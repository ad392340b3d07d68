// The strip along the bottom, which has the water that's left, the round and the applause.
import ../rules/game { Game }
import ../rules/guests { round_of }
import ../rules/water { all_drops }
import ./font { announce, text_width, write }
import ./picture { Color, Picture }
import ./shapes { Pose, draw, oval, polygon }

const top = 257

// At this many drops, one more apology would end the night.
const low_water = 12

pub fn draw_scoreboard(edit picture: Picture, game: Game) {
  edge = min(picture.right() - 6, 200)
  is_roomy = edge >= 150
  draw_water_left(edit picture, game.night.water.kept(), -edge, is_roomy)
  announce(edit picture, "ROUND {round_of(game.night.visit.number)}", 0, top, :cream)
  if game.night.is_try {
    write(edit picture, "PRACTICE", edge - text_width("PRACTICE"), top, :green)
    return
  }

  applause = if is_roomy { "APPLAUSE {game.score.applause}" } else { "{game.score.applause}" }
  left = edge - text_width(applause)
  write(edit picture, applause, left, top, :gold)
  multiplier = game.score.multiplier()
  if multiplier > 1 { write(edit picture, "x{multiplier}", left - 18, top, :pink) }
}

fn draw_water_left(edit picture: Picture, drops: Int, x: Int, has_gauge: Bool) {
  color: Color = if drops <= low_water { :red } else { :water }
  icon = [oval(3.5, 5, 3.5, 3, color), polygon([(0.5, 4), (3.5, -2), (6.5, 4)], color)]
  draw(edit picture, icon, Pose { x: F64(x), y: F64(top) })
  write(edit picture, "{drops}", x + 11, top, color)
  if has_gauge {
    picture.box(x + 28, top + 1, all_drops, 5, :indigo)
    picture.box(x + 28, top + 1, drops, 5, color)
  }
}
