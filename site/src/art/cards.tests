import ../rules/playing { model_game, play }
import ./reading { shows }

test "the ending tallies the night" {
  var game = model_game(8, :signaling)
  play(edit game, true, 20)
  play(edit game, false, 3000)
  var picture = Picture(216)
  draw_ending(edit picture, game, 1250)
  expect shows(picture, "BOWS RETURNED          9", :ink)
  expect shows(picture, "GOLDFISH               1", :ink)
  expect shows(picture, "PETALS                 3", :ink)
  expect shows(picture, "APPLAUSE             890", :ink)
  expect shows(picture, "BEST NIGHT          1250", :ink)
  expect shows(picture, "A POLITE KAPPA", :ink)
}

test "every reputation can be lettered, and fits its ribbon" {
  words = reputation(each(0, 3, 9, 18, 36, 63))
  var picture = Picture(216)
  write_centered(edit picture, words, 0, 1)
  expect text_width(words) <= 184
}
