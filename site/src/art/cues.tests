import ../rules/guests { Round }
import ../rules/playing { model_game, play, turn_of }
import ./reading { Area, lamp_places, shows, spots }

const meter = Area { x: 30, y: 127, across: 60, down: 1 }

fn cues_of(game: Game) -> Picture {
  var picture = Picture(216)
  draw_cues(edit picture, game)
  picture
}

fn lamps_of(game: Game) -> List<Color> { lamp_places.map(((x, y)) => cues_of(game).at(x, y)) }

test "the monk asks for a deep bow, and lights a lamp every fifty ticks, or sooner from round 8" {
  (round, beat) = each((1, 50), (7, 50), (8, 48), (12, 40), (13, 40), (20, 40))
  var game = model_game(turn_of(:monk, round), :signaling)
  expect shows(cues_of(game), "DEEP BOW", :ink)
  expect lamps_of(game) == [:red, :cream, :cream]
  play(edit game, false, beat - 1)
  expect lamps_of(game) == [:red, :cream, :cream]
  play(edit game, false, 1)
  expect lamps_of(game) == [:red, :red, :cream]
  play(edit game, false, beat - 1)
  expect lamps_of(game) == [:red, :red, :cream]
  play(edit game, false, 1)
  expect lamps_of(game) == [:red, :red, :red]
}

test "only the grandmother's second bow says that it's again" {
  expect shows(cues_of(model_game(3, :bowing)), "BOW", :ink)
  var game = model_game(3, :turning_back)
  play(edit game, false, 81)
  expect shows(cues_of(game), "AGAIN!", :ink)
}

test "the meter shows how much of the bow is done, or else how much patience is left" {
  var game = model_game(7, :bowing)
  play(edit game, true, 24)
  expect spots(cues_of(game), meter, :green).size == 12
  play(edit game, false, 66)
  expect spots(cues_of(game), meter, :red).size == 32
}

test "the mayor's arrows turn green for a high toss, and red once the dish tips" {
  (dip, color) = each((17, Color.cream), (18, Color.green), (24, Color.green), (25, Color.red))
  var game = model_game(7, :signaling)
  play(edit game, true, dip)
  expect cues_of(game).at(-71, 57) == color
}

test "the cook's arrows ask for a longer dip as his bows get longer" {
  (round, enough) = each((1, 8), (3, 10), (7, 14))
  var game = model_game(turn_of(:cook, round), :signaling)
  play(edit game, true, enough - 1)
  expect not cues_of(game).pixels.has(:green)
  play(edit game, true, 1)
  expect cues_of(game).pixels.has(:green)
}

fn arrows_for(guest: Guest, round: Round) -> List<Color> {
  var picture = Picture(216)
  draw_aim(edit picture, model_game(turn_of(guest, round), :signaling).night)
  picture.pixels
}

test "in the late rounds, the mayor's arrows are where they were in round 7" {
  expect arrows_for(:mayor, each(8, 12)) == arrows_for(:mayor, 7)
  expect arrows_for(:mayor, 6) != arrows_for(:mayor, 7)
}

test "he's told to rise as soon as the bow is done, and shown what it earned" {
  var game = model_game(7, :bowing)
  play(edit game, true, 95)
  expect not shows(cues_of(game), "RISE!", :gold, scale: 2)
  play(edit game, true, 1)
  expect shows(cues_of(game), "RISE!", :gold, scale: 2) and shows(cues_of(game), "+300", :ink)
}
