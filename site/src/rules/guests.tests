fn line_of(round: Round) -> List<Guest> {
  List.filled_by(8, place => guest_at((round - 1) * 8 + place))
}

test "everyone comes once a round, and the mayor comes last" (earlier_rounds: u16) {
  line = line_of(Int(earlier_rounds) + 1)
  expect Guest.all.all(guest => line.has(guest))
  expect line.last() == :mayor
}

test "the first round starts gently, and the next is in another order" {
  expect line_of(1) == [:child, :cook, :dancer, :grandmother, :fox, :monk, :wrestler, :mayor]
  expect line_of(2) == [:cook, :grandmother, :monk, :child, :dancer, :fox, :wrestler, :mayor]
}

test "in the first round, only the mayor calls for a high toss" (guest: Guest) {
  expect bow_of(guest, 1).toss_needed().is_high() == (guest == :mayor)
}

expect bow_of(:cook, 1) == Bow { depth: 28, hold: 14, beat: 32, patience: 270 }
expect bow_of(:cook, 7) == Bow { depth: 28, hold: 38, beat: 32, patience: 10 }
expect bow_of(:cook, 100) == Bow { depth: 28, hold: 38, beat: 26, patience: 10 }

test "up to the seventh round, an adult waits less or expects a longer bow each time" {
  bows = [1, 2, 3, 4, 5, 6, 7, 8].map(round => bow_of(:fox, round))
  expect bows.map(bow => bow.patience) == [270, 110, 60, 36, 20, 10, 10, 10]
  expect bows.map(bow => bow.hold) == [10, 14, 18, 22, 26, 30, 34, 34]
}
