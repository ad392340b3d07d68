// Who comes to greet the kappa, in what order, and what answer each of them is owed.
import ./kappa { Bend }
import ./toss { Toss, weakest_toss }

// `depth` is the bend that answers them, and `hold` is how many ticks it has to last in the first
// round. `beat` is the tempo at which they count in their bow, until they begin to hurry.
pub table Guest | title: Str        | depth: Bend | hold: Int | beat: Int | bows: Int | worth: Int {
  child         | "the child"       | 3           | 1         | 27        | 1         | 10
  cook          | "the cook"        | 28          | 14        | 32        | 1         | 20
  dancer        | "the dancer"      | 31          | 24        | 30        | 1         | 30
  grandmother   | "the grandmother" | 31          | 20        | 34        | 2         | 30
  fox           | "the fox"         | 28          | 10        | 27        | 1         | 20
  monk          | "the monk"        | 34          | 36        | 50        | 1         | 40
  wrestler      | "the wrestler"    | 37          | 42        | 38        | 1         | 50
  mayor         | "the mayor"       | 40          | 96        | 40        | 1         | 100
}

pub const guests_per_round = 8
pub const beats_per_signal = 3

// These are the ticks that the rules allow a person to notice a signal, to press again after a dip,
// and to see that a bow is done and rise from it.
pub const time_to_notice = 30
pub const time_to_press_again = 10
pub const time_to_rise = 18

// An answer may be this many ticks early or late.
const leeway = 6

// A nod is a press of this many ticks.
pub const nod_time = 3

// Rounds count from 1, as the player sees them.
pub type Round = Int where it >= 1

// Bows get harder up to the first of these rounds. After it the count quickens, up to the second.
const last_steady_round = 7
const fastest_round = 12

pub fn round_of(number: Size) -> Round { number / guests_per_round + 1 }

// The guest at this place in the line, counting from 0. Each round ends with the mayor, and strides
// through the other seven by a different step. Seven is prime, so no stride misses anyone.
pub fn guest_at(number: Size) -> Guest {
  others = guests_per_round - 1
  place = number % guests_per_round
  if place == others { return :mayor }
  earlier_rounds = round_of(number) - 1
  stride = 1 + earlier_rounds % (others - 1)
  Guest.all[(earlier_rounds + place * stride) % others]
}

// One bow that has to be answered. The guest lights a lamp every `beat` ticks, bows, and then waits
// `patience` ticks for the kappa to reach `depth`, where he has to stay for `hold` ticks.
pub data Bow { depth: Bend, hold: Size, beat: Size, patience: Size }

// The ticks from the first lamp to the bow.
pub fn Bow.warning(self) -> Int { @beat * beats_per_signal }

// How many times the count has quickened.
pub fn hurry_in(round: Round) -> Int {
  round.clamp(last_steady_round, fastest_round) - last_steady_round
}

// As the night goes on, the guests wait less, and the adults expect longer bows. After that they
// count faster, though never too fast to be answered.
pub fn bow_of(guest: Guest, round: Round) -> Bow {
  // In every round, a child needs only a nod, and the mayor's bow outlasts any low toss.
  claim if guest == :child { result.depth <= nod_time and result.hold == 1 }
  claim if guest == :mayor { result.toss_needed().is_high() }

  formality = if guest == :child { 0 } else { 4 * (min(round, last_steady_round) - 1) }
  bow = Bow {
    depth: guest.depth,
    hold: guest.hold + formality,
    beat: guest.beat,
    patience: patience_in(round),
  }

  hurry = hurry_in(round)
  if hurry == 0 { return bow }
  Bow { ..bow, beat: max(guest.beat - 2 * hurry, bow.shortest_beat()) }
}

// Any faster, and a person couldn't notice the signal, toss, and be down before the guest gives up.
fn Bow.shortest_beat(self) -> Int {
  time_to_get_down = @toss_needed().power + time_to_press_again + @depth
  (time_to_notice + leeway + time_to_get_down - @patience).ceil_div(beats_per_signal)
}

pub proof fn no_round_is_easier_than_the_last(guest: Guest, earlier: Round, later: Round) {
  require earlier <= later
  claim bow_of(guest, later).depth == bow_of(guest, earlier).depth
  claim bow_of(guest, later).hold >= bow_of(guest, earlier).hold
  claim bow_of(guest, later).patience <= bow_of(guest, earlier).patience
  claim bow_of(guest, later).beat <= bow_of(guest, earlier).beat

  // From the seventh on, only the count changes.
  claim if earlier >= 7 {
    Bow { ..bow_of(guest, later), beat: bow_of(guest, earlier).beat } == bow_of(guest, earlier)
  }

  // From the twelfth on they're all alike, so a test of that one covers the rest.
  claim if earlier >= 12 { bow_of(guest, later) == bow_of(guest, earlier) }
}

pub proof fn only_late_rounds_count_faster(guest: Guest, round: Round) {
  spec bow = bow_of(guest, round)
  claim if round <= 7 { bow.beat == guest.beat }

  // The beat is two ticks shorter than in the round before, unless one tick shorter than it is
  // would leave a person less than half a second and a tenth before they had to dip.
  claim if 8 <= round <= 12 {
    wanted = bow_of(guest, round - 1).beat - 2
    bow.beat == wanted or (bow.beat > wanted and time_to_spare(bow, bow.beat - 1) < 30 + 6)
  }

  // No count ever leaves less than that.
  claim time_to_spare(bow, bow.beat) >= 30 + 6
}

// How long a person could wait after the first lamp, and still toss and be down in time.
spec fn time_to_spare(bow: Bow, beat: Int) -> Int {
  3 * beat + bow.patience - bow.depth - time_to_press_again - bow.toss_needed().power
}

table patience_in(round: Round) -> Int {
  1    => 270
  2    => 110
  3    => 60
  4    => 36
  5    => 20
  else => 10
}

// The lowest toss that leaves a person time to make this bow beneath it.
pub fn Bow.toss_needed(self) -> Toss {
  claim terminates
  claim never panics

  weakest_toss(time_to_press_again + @depth + @hold + time_to_rise)
}
