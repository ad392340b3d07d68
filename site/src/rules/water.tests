const upright = Kappa {}
const bowing = Kappa { bend: 40, press: 99 }

// This toss is in the air for 80 ticks.
fn tossed_water() -> Water {
  var water = Water()
  water.throw(Toss { power: 10 }, 10, 0)
  water
}

fn places(water: Water) -> (Int, Int, Int) { (water.in_dish, water.in_air(), water.on_ground) }

test "a toss comes down as a shower, and an upright kappa catches all of it" {
  var water = tossed_water()
  for now in 1..80 { water.step(upright, now) }
  expect places(water) == (0, 60, 0) and not water.is_dry()
  water.step(upright, 80)
  expect places(water) == (2, 58, 0)
  for now in 81..120 { water.step(upright, now) }
  expect places(water) == (60, 0, 0)
}

test "rising six ticks late loses the first nine drops" {
  var water = tossed_water()
  for now in 1..86 { water.step(bowing, now) }
  for now in 86..120 { water.step(upright, now) }
  expect places(water) == (51, 0, 9)
}

test "a tipped dish pours a drop every third tick, until it's dry" {
  var water = Water()
  for now in 1..=30 { water.step(Kappa { bend: 25, press: now }, now) }
  expect places(water) == (50, 7, 3)
  for now in 31..=200 { water.step(Kappa { bend: 25, press: now }, now) }
  expect places(water) == (0, 0, 60) and water.is_dry()
}

test "a second toss takes only what has come down" {
  var water = tossed_water()
  for now in 1..90 { water.step(upright, now) }
  water.throw(Toss { power: 3 }, 3, 90)
  expect water.tossed.count(drop => drop.toss.power == 3) == 15
  expect water.tossed.count(drop => drop.toss.power == 10) == 45
}
