import ./answer { model_holds }
import ./guests { Guest, guest_at }
import ./playing { listed_beat, model_game, play, turn_of }
import ./visit { Stage }

fn toss_and_catch(edit game: Game, dip: Int) {
  play(edit game, true, dip)
  play(edit game, false, 1)
  while not game.night.water.tossed.is_empty() { play(edit game, false, 1) }
}

test "a faultless first round earns 890, and the mayor's toss fetches the child's goldfish" {
  game = model_game(8, :signaling)
  expect game.score.applause == (10 + 20 + 30) + 2 * (30 + 30 + 20) + 3 * (40 + 50 + 100) + 100
  expect game.gifts == Gifts { goldfish: 1 }
  expect game.night.water.in_dish == 60 and game.night.bows_returned == 9
}

test "the multiplier stops at five, and one spilled drop resets it" {
  var game = model_game(20, :signaling)
  expect game.score.multiplier() == 5
  play(edit game, true, 25)
  expect game.score.multiplier() == 1
}

test "only a high toss brings petals down" {
  dip = each(1..=24)
  var game = Game {}
  toss_and_catch(edit game, dip)
  expect game.gifts.petals == (if dip >= 18 { 3 } else { 0 })
}

test "one balloon gives one goldfish, which stays even when the dish is dry" {
  var game = model_game(1, :signaling)
  toss_and_catch(edit game, 18)
  toss_and_catch(edit game, 18)
  play(edit game, true, 300)
  expect game.night.is_over()
  expect game.gifts == Gifts { goldfish: 1, petals: 3 }
}

test "a guest counts three beats before bowing" {
  var game = Game {}
  heard = List.filled_by(200, _ => game.step(false)).flat_map(events => events)
  expect heard == [:beat(0), :beat(1), :beat(2), :bowed(:child)]
}

// When each lamp and bow of this visit is heard, in ticks from the first lamp of its signal.
fn count_heard(number: Size) -> List<Int> {
  var game = Game { night: Night(first_guest: number) }, ticks = List<Int>(), first_lamp = 0
  while game.night.visit.number == number {
    for event in game.step(model_holds(game.night.visit)) {
      if event == :beat(0) { first_lamp = game.night.now }
      if event is :beat(_) | :bowed(_) { ticks.push(game.night.now - first_lamp) }
    }
  }

  ticks
}

test "the guests count faster from round 8 to round 12" {
  expect count_heard(turn_of(:monk, 7)) == [0, 50, 100, 150]
  expect count_heard(turn_of(:monk, 8)) == [0, 48, 96, 144]
  for round in [12, 13, 20] {
    expect count_heard(turn_of(:monk, round)) == [0, 40, 80, 120]
  }

  expect count_heard(turn_of(:cook, 9)) == [0, 28, 56, 84]
  expect count_heard(turn_of(:child, 7)) == [0, 27, 54, 81]
  expect count_heard(turn_of(:child, 12)) == [0, 17, 34, 51]
  expect count_heard(turn_of(:grandmother, 9)) == [0, 30, 60, 90, 0, 30, 60, 90]
  expect count_heard(turn_of(:mayor, 8)) == [0, 38, 76, 114]
}

test "every signal in every round keeps the beat that's listed for it" {
  number = each(0..104)
  beat = listed_beat(number)
  signal: List<Int> = [0, beat, 2 * beat, 3 * beat]
  expect count_heard(number)
    == (if guest_at(number) == :grandmother { signal + signal } else { signal })
}

test "however the button is pressed, the night ends once" (presses: List<(u8, u8)>) {
  var game = Game {}, endings = 0
  for (down, up) in presses + [(255, 0), (255, 0)] {
    for tick in 0..Int(down) + up {
      endings += game.step(tick < down).count(event => event == :dried_up)
    }
  }

  expect endings == 1 and game.night.water.on_ground == 60 and game.gifts.rides.is_empty()
}

test "keeping a guest waiting resets the multiplier, even before the apology" {
  var game = model_game(8, :signaling)
  while game.night.visit.stage != :slighted { play(edit game, false, 1) }
  expect game.night.water.in_dish == 60 and game.score.multiplier() == 1
}

test "a game can be played for ten rounds without a spill" {
  game = model_game(80, :signaling)
  expect game.night.bows_returned == 90 and game.night.water.in_dish == 60
  expect game.gifts.goldfish == 10
}

test "the child loses her balloon even if she's ignored" {
  var game = Game {}
  while game.night.visit.number == 0 { play(edit game, false, 1) }
  toss_and_catch(edit game, 18)
  expect game.gifts == Gifts { goldfish: 1 }
}

test "a gift lands with the last drop of its toss" {
  var game = Game {}
  play(edit game, true, each(18, 24))
  play(edit game, false, 1)
  while game.night.water.in_dish < 60 {
    expect game.gifts.petals == 0
    play(edit game, false, 1)
  }

  expect game.gifts.petals == 3
}

test "each child's goldfish is adrift, on its way down or in the dish" (presses: List<(u8, u8)>) {
  var game = Game {}, lost = 0
  for (down, up) in presses + List.filled(8, (u8(0), u8(255))) {
    for tick in 0..Int(down % 32) + up {
      lost += game.step(tick < down % 32).count(event => event == :bowed(:child))
      falling = game.gifts.rides.count(ride => ride.gift is :goldfish(_))
      expect game.gifts.balloons.size + falling + game.gifts.goldfish == lost
    }
  }
}

fn wait_for_bow(edit game: Game) {
  while game.night.visit.stage == :signaling { play(edit game, false, 1) }
}

// A game, with the award for each bow that's been returned in it.
data Tally { game: Game = Game {}, awards: List<Int> = [] }

fn Tally.play(edit self, is_held: Bool, ticks: Int) {
  for _ in 0..ticks {
    events = @game.step(is_held)
    if events.any(event => event is :pleased(_)) { @awards.push(@game.score.latest_award) }
  }
}

fn Tally.answer_until(edit self, number: Int, stage: Stage) {
  while @game.night.visit.number != number or @game.night.visit.stage != stage {
    if @game.night.is_over() { panic("the model answer ran dry") }
    @play(model_holds(@game.night.visit), 1)
  }
}

test "every third clean bow raises the multiplier" {
  var tally = Tally {}
  tally.answer_until(7, :arriving)
  expect tally.awards == [10, 20, 30, 60, 60, 40, 120, 150]
}

test "a bow that pours earns its plain worth, and adds nothing to the streak" {
  (number, awards) =
    each((1, [10, 20, 30, 30, 30, 40, 80, 100]), (3, [10, 20, 30, 30, 30, 20, 40, 100]))

  var tally = Tally {}
  tally.answer_until(number, :signaling)
  wait_for_bow(edit tally.game)
  tally.play(true, 30)
  tally.play(false, 8)
  tally.answer_until(7, :arriving)
  expect tally.awards == awards
  expect tally.game.night.water.kept() == 58 and tally.game.night.bows_returned == 8
}

test "a drop that was poured before the first lamp doesn't spoil the bow as it lands" {
  var tally = Tally {}
  tally.answer_until(1, :arriving)
  tally.play(false, 30)
  tally.play(true, 41)
  tally.answer_until(1, :signaling)
  expect not tally.game.night.water.spilled.is_empty()
  tally.answer_until(7, :arriving)
  expect tally.awards == [10, 20, 30, 30, 60, 40, 80, 150]
}

test "a drop that's poured during the lamps spoils the bow" {
  var tally = Tally {}
  tally.answer_until(1, :signaling)
  tally.play(true, 25)
  wait_for_bow(edit tally.game)
  tally.answer_until(1, :pleased)
  expect tally.game.night.water.kept() == 59 and tally.game.score.streak == 0
}

test "a missed drop leaves no streak, whether it's before, as or after the guest is pleased" {
  // This toss starts to land after 44 ticks, and the cook's bow takes 41.
  (gap, kept) = each((5, 57), (4, 58), (3, 60))
  var game = model_game(1, :signaling)
  wait_for_bow(edit game)
  play(edit game, true, 1)
  play(edit game, false, gap)
  play(edit game, true, 41)
  expect game.night.visit.has_just_entered(:pleased) and game.night.water.kept() == kept
  expect game.score.streak == (if kept == 60 { 2 } else { 0 })
  play(edit game, true, 1)
  expect game.score.streak == 0
}
