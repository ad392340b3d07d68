fn line_of(round: Size) -> List<Guest> { List.filled_by(8, place => guest_at(round * 8 + place)) }

test "everyone comes once a round, and the mayor comes last" (round: u16) {
  line = line_of(round)
  expect Guest.all.all(guest => line.has(guest))
  expect line.last() == :mayor
}

test "the first round starts gently, and the next is in another order" {
  expect line_of(0) == [:child, :cook, :dancer, :grandmother, :fox, :monk, :wrestler, :mayor]
  expect line_of(1) == [:cook, :grandmother, :monk, :child, :dancer, :fox, :wrestler, :mayor]
}

test "in the first round, only the mayor calls for a high toss" (guest: Guest) {
  expect bow_of(guest, 0).toss_needed().is_high() == (guest == :mayor)
}

expect bow_of(:cook, 0) == Bow { depth: 28, hold: 14, warning: 96, patience: 270 }
expect bow_of(:cook, 99) == Bow { depth: 28, hold: 38, warning: 96, patience: 10 }
