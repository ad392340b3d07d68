import ./rules/playing { model_game }
import ./rules/visit { Stage }

fn caption_at(number: Int, stage: Stage) -> Text {
  caption_for(model_game(number, stage).night.visit)
}

expect caption_at(3, :bowing).starts_with("Grandmother has known him")
expect caption_at(3, :turning_back) == "Wait for it. She always bows twice."
expect caption_at(8, :signaling) == "Here is the cook again, with a little less patience."
expect caption_for(Visit { number: 4, stage: :apology }).starts_with("He has kept the fox waiting")
