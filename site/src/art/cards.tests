import ../rules/playing { model_game, play }
import ./reading { shows }

test "the ending tallies the night" {
  var game = model_game(8, :signaling)
  play(edit game, true, 20)
  play(edit game, false, 3000)
  var picture = Picture(216)
  draw_ending(edit picture, game, 1250)
  expect shows(picture, "BOWS RETURNED          9", :ink)
  expect shows(picture, "GOLDFISH               1", :ink)
  expect shows(picture, "PETALS                 3", :ink)
  expect shows(picture, "APPLAUSE             890", :ink)
  expect shows(picture, "BEST NIGHT          1250", :ink)
  expect shows(picture, "A POLITE KAPPA", :ink)
}
