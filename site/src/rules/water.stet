// The water, and the only three places where a drop of it can be.
import ./kappa { Bend, Kappa }
import ./toss { Toss }

pub const all_drops = 60

// A toss comes down as a shower that lasts up to this many ticks, so that rising a little late
// costs a few drops and not the lot.
pub const shower_time = 40

// No drop stays up for this many ticks.
pub const longest_flight = 240

// A spilled drop takes this many ticks to reach the ground.
pub const fall_time = 22

const ticks_per_poured_drop = 3

// A drop that can still be caught. `rank` is its place in the shower, and `bend` is how far the
// kappa was leaning when it left.
pub data Tossed { toss: Toss, rank: Int, bend: Bend, left_at: Int, lands_at: Int }

// A drop either falls past the dish or is poured over its rim.
pub type Mishap = missed | poured(Bend)
pub data Spilled { mishap: Mishap, lands_at: Int }

pub type Water {
  pub readonly in_dish: Size,
  pub readonly tossed: List<Tossed>,
  pub readonly spilled: List<Spilled>,
  pub readonly on_ground: Size,
}
  // Every drop is in the dish, in the air or on the ground.
  claim @in_dish + (@tossed.size + @spilled.size) + @on_ground == all_drops
  // Nothing but its toss and its place in the shower decides how long a drop stays up.
  claim every drop in @tossed {
    drop.lands_at == drop.left_at + drop.toss.air_time() + drop.rank * shower_time / all_drops
  }

pub fn Water.new() -> Water {
  Water { in_dish: all_drops, tossed: [], spilled: [], on_ground: 0 }
}

pub fn Water.in_air(self) -> Int { @tossed.size + @spilled.size }

// The drops that he has, or may yet catch.
pub fn Water.kept(self) -> Int { @in_dish + @tossed.size }

// A dish that's only waiting for its water to come down isn't dry.
pub fn Water.is_dry(self) -> Bool { @in_dish == 0 and @in_air() == 0 }

// The last `drops` in the air are one whole shower, which has only just left.
pub spec fn Water.has_just_thrown(self, drops: Int, toss: Toss, now: Int) -> Bool {
  first = @tossed.size - drops
  first >= 0 and every i in first..@tossed.size {
    @tossed[i].toss == toss and @tossed[i].rank == i - first and @tossed[i].left_at == now
  }
}

// Throws all that's in the dish.
pub fn Water.throw(edit self, toss: Toss, bend: Bend, now: Int) {
  claim @in_dish == 0 and @kept() == old @kept()
  claim @tossed[..old @tossed.size] == old @tossed
  claim @has_just_thrown(old @in_dish, toss, now)

  first_lands_at = now + toss.air_time()
  @tossed.append(List.filled_by(@in_dish, rank => Tossed {
    toss,
    rank,
    bend,
    left_at: now,
    lands_at: first_lands_at + rank * shower_time / all_drops,
  }))

  @in_dish = 0
}

// Lands the drops that are due, and lets a tipped dish pour.
pub fn Water.step(edit self, kappa: Kappa, now: Int) {
  // Spilled water never comes back, and none is spilled unless the dish is tipped.
  claim @on_ground >= old @on_ground and @kept() <= old @kept()
  claim kappa.is_tipped() or @kept() == old @kept()

  // A drop comes down just when it's due.
  claim @tossed == (old @tossed).filter(drop => drop.lands_at > now)

  @soak_ground(now)
  @land(kappa.is_tipped(), now)
  if kappa.is_tipped() and kappa.press % ticks_per_poured_drop == 1 { @pour(kappa.bend, now) }
}

fn Water.soak_ground(edit self, now: Int) {
  falling = @spilled.size
  @spilled.retain(drop => drop.lands_at > now)
  @on_ground += falling - @spilled.size
}

fn Water.land(edit self, is_dish_tipped: Bool, now: Int) {
  flying = @tossed.size
  @tossed.retain(drop => drop.lands_at > now)
  landed = flying - @tossed.size
  if is_dish_tipped {
    @spilled.grow_by(landed, Spilled { mishap: :missed, lands_at: now + fall_time })
  } else {
    @in_dish += landed
  }
}

fn Water.pour(edit self, bend: Bend, now: Int) {
  if @in_dish == 0 { return }
  @in_dish -= 1
  @spilled.push(Spilled { mishap: :poured(bend), lands_at: now + fall_time })
}
