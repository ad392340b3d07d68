import ./rules/playing { model_game }
import ./rules/visit { Stage }

fn caption_at(number: Int, stage: Stage) -> Text {
  caption_for(model_game(number, stage).night.visit)
}

expect caption_at(3, :bowing).starts_with("Grandmother has known him")
expect caption_at(3, :turning_back) == "Wait for it. She always bows twice."
expect caption_at(8, :signaling) == "Here is the cook again, with a little less patience."
expect caption_for(Visit { number: 4, stage: :apology }).starts_with("He has kept the fox waiting")

// By the seventh round, the third lamp is too late to toss for the cook.
test "a try's caption suits its round, and says nothing of applause or of the next guest" {
  number = each(0..56)
  caption = caption_for_try(number, Visit { number })
  expect not caption.contains("applause") and caption.contains("third lamp") == (number == 1)
  expect caption_for_try(number, Visit { number: number + 1 }) == caption
}
