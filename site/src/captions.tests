import ./rules/kappa { brim }
import ./rules/night { Night }
import ./rules/playing { model_game, play, rest_until, turn_of }
import ./rules/visit { Stage }

fn caption_at(number: Int, stage: Stage) -> Text {
  caption_for(model_game(number, stage).night.visit)
}

expect caption_at(3, :bowing).starts_with("Grandmother has known him")
expect caption_at(3, :turning_back) == "Wait for it. She always bows twice."
expect caption_at(8, :signaling) == "Here is the cook again, with a little less patience."
expect caption_for(Visit { number: 4, stage: :apology }).starts_with("He has kept the fox waiting")

const closing = "The festival is closing, and the guests are counting faster. Start sooner!"

test "from round 8, the caption warns that the guests are counting faster" {
  expect caption_at(turn_of(:monk, 7), :signaling)
    == "It's late, and the monk will hardly wait. Be down as the bow comes."
  expect caption_at(turn_of(:monk, each(8, 12, 20)), :signaling) == closing
  expect caption_at(55, :pleased) != closing and caption_at(56, :arriving) == closing
}

test "an apology and the grandmother's second bow come before the warning" {
  var game = model_game(turn_of(:monk, 8), :signaling)
  play(edit game, false, each(154, 210))
  expect caption_for(game.night.visit)
    == "He has kept the monk waiting, and can't help bowing in apology."
  expect caption_at(turn_of(:grandmother, 8), :signaling) == closing
  expect caption_at(turn_of(:grandmother, 8), :turning_back)
    == "Wait for it. She always bows twice."
}

// By the seventh round, the third lamp is too late to toss for the cook.
test "a try's caption suits its round, and says nothing of applause or of the next guest" {
  number = each(0..56)
  caption = caption_for(Visit { number }, is_try: true)
  expect not caption.contains("applause") and caption.contains("third lamp") == (number == 1)
  var night = Night(first_guest: number, is_try: true)
  rest_until(edit night, :done)
  expect caption != closing and caption_for(night.visit, is_try: true) == caption
}

test "in rounds 3 and 4, the child still needs only a nod" {
  visit = model_game(turn_of(:child, each(3, 4)), :signaling).night.visit
  advice = "The child still needs only a nod, but she won't wait long."
  expect caption_for(visit) == advice and caption_for(visit, is_try: true) == advice
  expect caption_for(Visit { ..visit, stage: each(Stage.slighted, :apology) })
    == "He has kept the child waiting, and can't help bowing in apology."
}

expect caption_at(turn_of(:cook, 3), :signaling)
  == "Bows get longer as the night goes on. Toss before the cook bows."

expect caption_at(turn_of(:child, 2), :signaling)
  == "Here is the child again, with a little less patience."

expect caption_at(turn_of(:child, 5), :signaling)
  == "It's late, and the child will hardly wait. Be down as the bow comes."

expect caption_at(turn_of(:child, 8), :signaling) == closing

// Rounds after the twelfth are just like it.
test "no caption asks for a toss that isn't needed, or calls a bow longer that isn't" {
  number = each(0..8 * 13)
  visit = Visit { number, stage: :signaling }
  first_bow = Visit { number: turn_of(visit.guest(), 1) }.bow()
  caption = caption_for(visit).lower_ascii()
  if caption.contains("toss") or caption.contains("dip") { expect visit.bow().depth > brim }
  if caption.contains("bows get longer") { expect visit.bow().hold > first_bow.hold }
}
