import ../rules/answer { model_holds }
import ../rules/playing { model_game, play, play_from_lamp, played_try }
import ../rules/spills { Reason }
import ./reading { shows }

test "the ending tallies the night" {
  var game = model_game(8, :signaling)
  play(edit game, true, 20)
  play(edit game, false, 3000)
  var picture = Picture(216)
  draw_ending(edit picture, game, 1250)
  expect shows(picture, "BOWS RETURNED          9", :ink)
  expect shows(picture, "GOLDFISH               1", :ink)
  expect shows(picture, "PETALS                 3", :ink)
  expect shows(picture, "APPLAUSE             890", :ink)
  expect shows(picture, "BEST NIGHT          1250", :ink)
  expect shows(picture, "A POLITE KAPPA", :ink)
}

test "the ribbon gives him a reputation by the bows that he returned" {
  (bows, words) = each(
    (2, "A RATHER PARCHED KAPPA"),
    (3, "A KAPPA WHO MEANS WELL"),
    (8, "A KAPPA WHO MEANS WELL"),
    (17, "A POLITE KAPPA"),
    (18, "A VERY POLITE KAPPA"),
    (35, "A VERY POLITE KAPPA"),
    (36, "THE PRIDE OF THE RIVER"),
    (62, "THE PRIDE OF THE RIVER"),
    (63, "A LEGEND OF GOOD MANNERS"),
  )

  var game = Game {}
  while game.night.bows_returned < bows { play(edit game, model_holds(game.night.visit), 1) }
  var picture = Picture(216)
  draw_ending(edit picture, game, 0)
  expect shows(picture, words, :ink)
}

test "every reputation can be lettered, and fits its ribbon" {
  words = reputation(each(0, 3, 9, 18, 36, 63))
  var picture = Picture(216)
  write_centered(edit picture, words, 0, 1)
  expect text_width(words) <= 184
}

test "the tally has each reason that cost a drop, and advice on the costliest" {
  var game = Game {}
  while game.night.visit.number < 2 { play(edit game, false, 1) }
  play(edit game, true, 300)
  var picture = Picture(216)
  draw_ending(edit picture, game, 0)
  expect shows(picture, "APOLOGY               24", :ink)
  expect shows(picture, "HELD TOO LONG         36", :ink)
  expect Reason.all.count(reason => shows(picture, reason.label.upper_ascii(), :ink)) == 2
  expect shows(picture, "LET GO SOONER, TO TOSS THE", :indigo)
  expect shows(picture, "WATER BEFORE THE DISH TIPS.", :indigo)
}

test "a tally of all six reasons stops short of his face" {
  var game = Game {}
  answers: List<List<Int>> = [
    [1],
    [60, 12, 48, 44],
    [50, 5, 5, 54],
    [12, 14, 40, 56],
    [60, 14, 12, 86],
  ]
  for spans in answers { play_from_lamp(edit game, spans) }
  play_from_lamp(edit game, [0, 300])
  var picture = Picture(216)
  draw_ending(edit picture, game, 0)
  expect Reason.all.all(reason => shows(picture, reason.label.upper_ascii(), :ink))
  expect picture.at(0, 189) == :red and picture.at(0, 192) == :ink
}

test "every piece of advice can be lettered, in two rows" {
  advice = Reason.all[each(0..6)].advice.upper_ascii()
  var picture = Picture(216)
  write_centered(edit picture, advice, 0, 1)
  rows = wrapped(advice)
  expect rows.size == 2 and rows.join(" ") == advice and rows.all(row => text_width(row) <= 184)
}

fn verdict_on(spans: [Int], has_earned_stamp: Bool = false) -> Picture {
  var picture = Picture(216)
  draw_verdict(edit picture, played_try(Lesson { guest: :cook, round: 1 }, spans), has_earned_stamp)
  picture
}

test "a verdict says that the try was clean, or else gives the reasons and the advice" {
  clean = verdict_on([60, 12, 12, 42])
  expect shows(clean, "A CLEAN TRY!", :ink, scale: 2) and not shows(clean, "DROPS LOST", :red)
  expect not shows(clean, "THE STAMP IS YOURS!", :ink)
  expect shows(verdict_on([60, 12, 12, 42], true), "THE STAMP IS YOURS!", :ink)

  spilled = verdict_on([60, 30, 12, 42])
  expect shows(spilled, "NOT QUITE", :ink, scale: 2) and shows(spilled, "DROPS LOST", :red)
  expect shows(spilled, "HELD TOO LONG          2", :ink)

  dry = verdict_on([60, 3, 12, 90])
  expect shows(dry, "THE DISH IS DRY", :ink, scale: 2)
  expect shows(dry, "ROSE LATE             31", :ink)
    and shows(dry, "TOSSED LOW            29", :ink)
  expect shows(dry, "RISE AS SOON AS THE BOW IS", :indigo)
}

test "before the first try, a card names the guest and the round" {
  var picture = Picture(216)
  draw_lesson(edit picture, Lesson { guest: :grandmother, round: 7 })
  expect shows(picture, "THE GRANDMOTHER", :ink, scale: 2) and shows(picture, "AS IN ROUND 7", :ink)
}
