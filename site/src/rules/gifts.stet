// What a high toss brings down. The child lets go of her balloon whenever she bows, and it carries
// her goldfish up above the lanterns. A high toss fetches a goldfish if one is there, or else
// petals.
import ./events { Event, is_high_toss }
import ./water { Tossed }

pub const petals_per_toss = 3

pub data Balloon { let_go_at: Int }
pub type Gift = petals | goldfish(Balloon)

// A gift rides with the last drop of its toss.
pub data Ride { gift: Gift, drop: Tossed }

pub data Gifts {
  balloons: List<Balloon> = [],
  rides: List<Ride> = [],
  petals: Size = 0,
  goldfish: Size = 0,
}

// The gifts that he has, or that are on their way down.
pub spec fn Gifts.fetched(self) -> Int { @rides.size + @petals / petals_per_toss + @goldfish }

pub fn Gifts.note(edit self, event: Event, now: Int) {
  claim @goldfish == old @goldfish
  claim @fetched() == old @fetched() + (if is_high_toss(event) { 1 } else { 0 })

  if event == :bowed(:child) { @balloons.push(Balloon { let_go_at: now }) }
  if event is :tossed(drop) and drop.toss.is_high() {
    gift = if @balloons.pop() is some(balloon) { Gift.goldfish(balloon) } else { Gift.petals }
    @rides.push(Ride { gift, drop })
  }
}

// A gift finds the dish even if it's tipped, so no goldfish ever ends up on the ground.
pub fn Gifts.land(edit self, now: Int) {
  claim @goldfish >= old @goldfish and @fetched() == old @fetched()
  claim every ride in @rides { ride.drop.lands_at > now }

  landed = @rides.filter(ride => ride.drop.lands_at <= now)
  @rides.retain(ride => ride.drop.lands_at > now)
  @petals += petals_per_toss * landed.count(ride => ride.gift is :petals)
  @goldfish += landed.count(ride => ride.gift is :goldfish(_))
}
