// How a press of the button becomes a toss. The rules count time in whole ticks and use no floats
// or random numbers, so that every machine plays alike.

pub const ticks_per_second = 60

// A longer press is a bow, from which he rises without flicking the water.
pub const longest_dip = 40

pub const full_power = 24

// This is the least power that clears the lanterns.
pub const high_power = 18

// The lanterns' warm air lifts a high toss by this many pixels, and holds it up for this many
// ticks.
const updraft = 12
const hang_time = 56

pub type Power = Int where 1 <= it <= full_power
pub data Toss { power: Power }

// The toss for a press that lasted this many ticks, if it was short enough to give one.
pub fn toss_for(press: Int) -> Toss? {
  claim (result is not none) == (1 <= press <= longest_dip)

  if press < 1 or press > longest_dip { return none }
  Toss { power: min(press, full_power) }
}

pub fn Toss.is_high(self) -> Bool { @power >= high_power }

fn Toss.free_flight(self) -> Int { 40 + 4 * @power }

// The ticks until the first drop is back at the height of the dish.
pub fn Toss.air_time(self) -> Int {
  @free_flight() + (if @is_high() { hang_time } else { 0 })
}

// How many pixels the water rises. As with any throw, that goes by the square of its time.
pub fn Toss.height(self) -> Int {
  @free_flight() * @free_flight() / 124 + (if @is_high() { updraft } else { 0 })
}

// The weakest toss that stays up for this many ticks, or the strongest if none does.
pub fn weakest_toss(ticks: Int) -> Toss {
  claim result.air_time() >= ticks or result.power == full_power
  claim result.power == 1 or Toss { power: result.power - 1 }.air_time() < ticks
  claim terminates
  claim never panics

  var power: Power = 1
  while power < full_power and Toss { power }.air_time() < ticks { power += 1 }

  Toss { power }
}

pub proof fn deeper_dips_buy_more_time(weaker: Toss, stronger: Toss) {
  require weaker.power < stronger.power
  claim weaker.air_time() < stronger.air_time()
  claim weaker.height() < stronger.height()
}

expect toss_for(6) == Toss { power: 6 }
expect toss_for(40) == Toss { power: 24 }
expect toss_for(41) is none
expect Toss { power: 17 }.air_time() == 108
expect Toss { power: 18 }.air_time() == 168
