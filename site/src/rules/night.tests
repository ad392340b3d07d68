import ./guests { guest_at }
import ./playing { bowed_to_by, hold, listed_beat, rest, rest_until, toss_and_bow, turn_of }
import ./visit { Stage }

const cook = 1
const grandmother = 3
const monk = 5
const mayor = 7

test "a child needs only a nod, in every round" {
  var night = bowed_to_by(turn_of(:child, each(1..=13)))
  hold(edit night, 3)
  expect night.visit.stage == :pleased
  rest(edit night, 100)
  expect night.water.in_dish == 60
}

test "a bow under a toss pleases the cook, and spills nothing" {
  var night = bowed_to_by(cook)
  toss_and_bow(edit night, 8)
  expect night.visit.stage == :pleased
  rest(edit night, 100)
  expect night.water.in_dish == 60
}

test "a bow with no toss pleases the cook too, but pours six drops" {
  var night = bowed_to_by(cook)
  hold(edit night, 40)
  expect night.visit.stage == :bowing
  hold(edit night, 1)
  expect night.visit.stage == :pleased
  rest(edit night, 100)
  expect night.water.on_ground == 6
}

test "the mayor needs a toss above the lanterns, however soon the bow follows it" {
  dip = each(1..=24)
  var night = bowed_to_by(mayor)
  toss_and_bow(edit night, dip, gap: each(1..=10))
  rest(edit night, 150)
  expect (night.water.on_ground == 0) == (dip >= 18)
}

test "in every round, a toss that leaves him just time to get down for the mayor has to be high" {
  (round, dip) = (each(1..=13), each(1..=24))
  var night = Night(first_guest: turn_of(:mayor, round))
  rest_until(edit night, :signaling)

  // He signals for three beats, and it takes 40 ticks to get down.
  rest(edit night, 3 * listed_beat(night.visit.number) - 40 - 1 - dip)
  hold(edit night, dip)
  rest(edit night, 1)
  while night.visit.stage is :signaling | :bowing and not night.is_over() { night.step(true) }
  rest(edit night, 150)
  expect (night.bows_returned == 1 and night.water.in_dish == 60) == (dip >= 18)
}

test "the grandmother bows twice, whether or not her first bow is answered" (is_answered: Bool) {
  var night = bowed_to_by(grandmother)
  if is_answered { toss_and_bow(edit night, 12) }
  rest_until(edit night, :turning_back)
  rest_until(edit night, :bowing)
  expect night.visit.guest() == :grandmother and night.visit.bows_made == 2
  toss_and_bow(edit night, 12)
  rest_until(edit night, :signaling)
  expect night.visit.guest() == :fox
}

test "a bow that's broken off has to start again" {
  var night = bowed_to_by(cook)
  hold(edit night, 35)
  expect night.visit.answered_for == 8
  rest(edit night, 2)
  expect night.visit.stage == :bowing and night.visit.answered_for == 0
}

test "a guest who is out of patience still lets him finish a bow" {
  var night = bowed_to_by(cook)
  rest(edit night, 270 - 28)
  var too_late = copy night
  hold(edit night, 41)
  expect night.visit.stage == :pleased

  rest(edit too_late, 1)
  hold(edit too_late, 41)
  expect too_late.visit.stage == :slighted
}

test "he's too polite to leave a bow unanswered, and his apology costs twelve drops" {
  var night = bowed_to_by(cook)
  rest_until(edit night, :signaling)
  expect night.visit.guest() == :dancer and night.water.on_ground == 12
}

test "an apology waits for the water to come down" {
  var night = bowed_to_by(cook)
  rest_until(edit night, :slighted)
  hold(edit night, 24)
  rest_until(edit night, :apology)
  expect night.water.in_dish == 60
}

test "left alone, he's dry after five apologies" {
  var night = Night()
  rest(edit night, 5000)
  expect night.is_over() and night.water.on_ground == 60
  expect night.visit.guest() == :fox and night.visit.stage == :arriving
}

// For each tick after a press, how many drops are back in the dish.
fn shower_after(take night: Night, press: Int) -> List<Int> {
  hold(edit night, press)
  List.filled_by(240, _ => {
    night.step(false)
    night.water.in_dish
  })
}

type Dip = Int where 1 <= it <= 24

test "the same press gives the same toss, whenever it comes" (press: Dip, guest: u8, delay: Dip) {
  var later = Night(first_guest: guest)
  rest(edit later, delay)

  // An apology may follow the catch, so this compares the two until the dish is full again.
  expected = shower_after(Night(), press)
  caught_at = expected.find(60) else panic("the water never came down")
  expect shower_after(later, press)[..=caught_at] == expected[..=caught_at]
}

test "a dish that has been spilled from is tossed just as a full one is" {
  (left, press) = (each(1, 20, 39, 59), each(1, 17, 18, 24))

  // The monk is slow enough to leave time for all this before an apology.
  var night = Night(first_guest: monk)
  while night.water.in_dish > left { night.step(true) }
  rest(edit night, 8)
  while not night.water.tossed.is_empty() { night.step(false) }
  expect night.water.in_dish == left

  expected = shower_after(Night(), press).map(caught => min(caught, left))
  expect shower_after(night, press) == expected
}

test "every guest in every round gets an apology for each bow that's ignored" {
  number = each(0..104)
  var night = Night(first_guest: number), stages = List<Stage>()
  while night.visit.number == number {
    night.step(false)
    if night.visit.stage_age == 0 { stages.push(night.visit.stage) }
  }

  ignored: List<Stage> = [:signaling, :bowing, :slighted, :apology]
  if guest_at(number) == :grandmother {
    expect stages == ignored + [:turning_back] + ignored + [:arriving] and night.water.kept() == 36
  } else {
    expect stages == ignored + [:arriving] and night.water.kept() == 48
  }
}

test "the button does nothing during an apology" (presses: [Bool; 60]) {
  var night = bowed_to_by(mayor)
  rest_until(edit night, :apology)
  var untouched = copy night
  rest(edit untouched, 61)
  for is_held in presses { night.step(is_held) }
  rest(edit night, 1)
  expect night == untouched
}

test "a dip gives its own toss, however soon after an apology it begins" {
  var night = bowed_to_by(cook)
  rest_until(edit night, :arriving)
  rest(edit night, each(0..=8))
  hold(edit night, 18)
  rest(edit night, 1)
  expect night.water.tossed.first()?.toss.power == 18
}

test "a dip that's under way when an apology falls due still tosses" {
  var night = bowed_to_by(cook)
  rest_until(edit night, :slighted)
  rest(edit night, 22)
  hold(edit night, 24)
  rest(edit night, 1)
  expect night.water.tossed.first()?.toss.power == 24
  rest_until(edit night, :signaling)
  expect night.water.on_ground == 12
}
