import ./playing { model_game, play }

fn toss_and_catch(edit game: Game, dip: Int) {
  play(edit game, true, dip)
  play(edit game, false, 1)
  while not game.night.water.tossed.is_empty() { play(edit game, false, 1) }
}

test "a faultless first round earns 890, and the mayor's toss fetches the child's goldfish" {
  game = model_game(8, :signaling)
  expect game.score.applause == (10 + 20 + 30) + 2 * (30 + 30 + 20) + 3 * (40 + 50 + 100) + 100
  expect game.gifts == Gifts { goldfish: 1 }
  expect game.night.water.in_dish == 60 and game.night.bows_returned == 9
}

test "the multiplier stops at five, and one spilled drop resets it" {
  var game = model_game(20, :signaling)
  expect game.score.multiplier() == 5
  play(edit game, true, 25)
  expect game.score.multiplier() == 1
}

test "only a high toss brings petals down" {
  dip = each(1..=24)
  var game = Game {}
  toss_and_catch(edit game, dip)
  expect game.gifts.petals == (if dip >= 18 { 3 } else { 0 })
}

test "one balloon gives one goldfish, which stays even when the dish is dry" {
  var game = model_game(1, :signaling)
  toss_and_catch(edit game, 18)
  toss_and_catch(edit game, 18)
  play(edit game, true, 300)
  expect game.night.is_over()
  expect game.gifts == Gifts { goldfish: 1, petals: 3 }
}

test "a guest counts three beats before bowing" {
  var game = Game {}
  heard = List.filled_by(200, _ => game.step(false)).flat_map(events => events)
  expect heard == [:beat(0), :beat(1), :beat(2), :bowed(:child)]
}

test "however the button is pressed, the night ends once" (presses: List<(u8, u8)>) {
  var game = Game {}, endings = 0
  for (down, up) in presses + [(255, 0), (255, 0)] {
    for tick in 0..Int(down) + up {
      endings += game.step(tick < down).count(event => event == :dried_up)
    }
  }

  expect endings == 1 and game.night.water.on_ground == 60 and game.gifts.rides.is_empty()
}

test "keeping a guest waiting resets the multiplier, even before the apology" {
  var game = model_game(8, :signaling)
  while game.night.visit.stage != :slighted { play(edit game, false, 1) }
  expect game.night.water.in_dish == 60 and game.score.multiplier() == 1
}

test "a game can be played for ten rounds without a spill" {
  game = model_game(80, :signaling)
  expect game.night.bows_returned == 90 and game.night.water.in_dish == 60
  expect game.gifts.goldfish == 10
}

test "the child loses her balloon even if she's ignored" {
  var game = Game {}
  while game.night.visit.number == 0 { play(edit game, false, 1) }
  toss_and_catch(edit game, 18)
  expect game.gifts == Gifts { goldfish: 1 }
}

test "a gift lands with the last drop of its toss" {
  var game = Game {}
  play(edit game, true, each(18, 24))
  play(edit game, false, 1)
  while game.night.water.in_dish < 60 {
    expect game.gifts.petals == 0
    play(edit game, false, 1)
  }

  expect game.gifts.petals == 3
}

test "each child's goldfish is adrift, on its way down or in the dish" (presses: List<(u8, u8)>) {
  var game = Game {}, lost = 0
  for (down, up) in presses + List.filled(8, (u8(0), u8(255))) {
    for tick in 0..Int(down % 32) + up {
      lost += game.step(tick < down % 32).count(event => event == :bowed(:child))
      falling = game.gifts.rides.count(ride => ride.gift is :goldfish(_))
      expect game.gifts.balloons.size + falling + game.gifts.goldfish == lost
    }
  }
}
