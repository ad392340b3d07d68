// Turns the browser's times into the game's ticks.
//
// Ticks are counted from the moment that the button last changed, and not from a frame. So a press
// of a given length lasts the same number of ticks on any screen, wherever it falls between frames.
import ./answer { shown_holds }
import ./events { Event }
import ./game { Game }
import ./night { Night }
import ./toss { longest_dip, ticks_per_second }

part timing

// Times are whole microseconds since the page opened. With the browser's floats, a press's length
// would be rounded up or down according to when it began.
pub type Micros = Int

const micros_per_second = 1_000_000

pub fn to_micros(milliseconds: F64) -> Micros {
  (milliseconds * 1000.0).round().to_int() else panic("the browser gave an impossible time")
}

pub fn ticks_in(time: Micros) -> Int { time * ticks_per_second / micros_per_second }

pub data Gap { from: Micros, to: Micros }

pub const longest_gap = 700_000

// The game waits for a stall. The top of stalls.stet says who looks for one, and why.
pub fn Gap.is_stall(self) -> Bool { @to - @from > longest_gap }

pub type Timeline {
  pub readonly game: Game,
  pub readonly is_held: Bool = false,
  game_at_change: Game,
  changed_at: Micros,
  ticks_since_change: Int = 0,
  // The stalls and pauses, which aren't played.
  skips_since_change: List<Gap> = [],
  pub readonly latest_time: Micros,
}
  // Wherever the frames fell, the night has had the button as it is, on every tick since it
  // changed.
  claim @ticks_since_change >= 0 and @night_after(@ticks_since_change) == @game.night

pub fn Timeline.new(game: Game, time: Micros) -> Timeline {
  Timeline { game, game_at_change: game, changed_at: time, latest_time: time }
}

pub fn Timeline.advance_to(edit self, time: Micros) -> List<Event> {
  claim @has_same_change_as(old self) and @latest_time == max(old @latest_time, time)
  claim @ticks_since_change == max(old @ticks_since_change, @ticks_owed(time))

  // Nothing but a stall is skipped.
  spec stall = Gap { from: old @latest_time, to: time }
  claim if time <= old @latest_time + longest_gap {
    @skips_since_change == old @skips_since_change
  } else {
    @skips_since_change == old @skips_since_change + [stall]
  }

  claim result.has(:dried_up)
    == (@game.night.water.is_dry() and not (old @game.night).water.is_dry())

  @hear_of(time)
  @play_up_to(@ticks_due(time))
}

// Advances while he works the button himself. He does that on just the right ticks, wherever the
// frames fall.
pub fn Timeline.show_to(edit self, time: Micros) -> List<Event> {
  @hear_of(time)
  var events = List<Event>()
  for _ in @ticks_since_change..@ticks_due(time) {
    if shown_holds(@game.night.visit) != @is_held {
      @is_held = not @is_held
      @game_at_change = @game
      @changed_at += @ticks_since_change * micros_per_second / ticks_per_second
      @ticks_since_change = 0
    }

    events.append(@play_up_to(@ticks_since_change + 1))
  }

  events
}

fn Timeline.hear_of(edit self, time: Micros) {
  if Gap { from: @latest_time, to: time }.is_stall() { @skip_to(time) }
  @latest_time = max(@latest_time, time)
}

fn Timeline.play_up_to(edit self, ticks: Int) -> List<Event> {
  claim identical(self, Timeline {
    ..old self,
    game: @game,
    ticks_since_change: @ticks_since_change,
  })

  claim @ticks_since_change == max(old @ticks_since_change, ticks)
  claim result.has(:dried_up)
    == (@game.night.water.is_dry() and not (old @game.night).water.is_dry())

  var events = List<Event>()
  while @ticks_since_change < ticks {
    invariant @game.night.water.is_dry()
      == ((old @game.night).water.is_dry() or events.has(:dried_up))

    events.append(@game.step(@is_held))
    @ticks_since_change += 1
  }

  events
}

// Brings the game to the moment of a pause, which may be before or after the latest frame.
pub fn Timeline.stop_at(edit self, time: Micros) -> List<Event> {
  claim @has_same_change_as(old self) and @latest_time == time
  claim @ticks_since_change == @ticks_owed(time)
  claim if (old self).is_unbroken_until(time) { @skips_since_change.is_empty() }
  claim if @game.night.water.is_dry() and not (old @game.night).water.is_dry() {
    result.has(:dried_up)
  }

  events = @settle_at(time)
  @latest_time = time
  events
}

// Lets the time pass without playing it, as after a pause.
pub fn Timeline.skip_to(edit self, time: Micros) {
  claim identical(@game, old @game) and @has_same_change_as(old self)
  claim @ticks_owed(time) == (old self).ticks_owed(old @latest_time)

  @skips_since_change.push(Gap { from: @latest_time, to: time })
  @latest_time = time
}

pub fn Timeline.set_button(edit self, is_held: Bool, time: Micros) -> List<Event> {
  spec is_change = is_held != old @is_held
  claim @is_held == is_held and (is_change or identical(self, old self))
  claim if is_change {
    @changed_at == time
      and @ticks_since_change == 1
      and @skips_since_change.is_empty()
      and time <= @latest_time
  }

  // The ticks between two changes depend on their times alone, however late this one is heard.
  claim if is_change and old @changed_at <= time and (old self).is_unbroken_until(time) {
    (old self).night_after(ticks_lasted(time - old @changed_at)) == @game_at_change.night
  }

  // A change that's heard at once carries on from the latest frame, even after a stall or a pause.
  claim if is_change and (old self).is_up_to_date() and time == old @latest_time {
    @game_at_change.night == old @game.night and @latest_time == time
  }

  claim if @game.night.water.is_dry() and not (old @game.night).water.is_dry() {
    result.has(:dried_up)
  }

  if is_held == @is_held { return [] }
  events = @settle_at(time)
  @is_held = is_held
  @game_at_change = @game
  @changed_at = time
  @ticks_since_change = 0
  @skips_since_change = []
  events + @advance_to(time)
}

// No press is expected to be heard this many ticks late. A stall isn't played, so it adds none.
const latest_hearing = ticks_per_second

// The night is over, and no late press is still to come and take that back. Changes are heard in
// order, so one that came after the end settles it at once.
pub fn Timeline.has_surely_ended(self) -> Bool {
  ticks_since_end = @ticks_since_change - (@game.night.now - @game_at_change.night.now)
  @game.night.is_over() and (@game_at_change.night.is_over() or ticks_since_end >= latest_hearing)
}

// Plays or takes back ticks, until just those that were due at this time stand.
fn Timeline.settle_at(edit self, time: Micros) -> List<Event> {
  @forget_skips_after(time)
  events = @advance_to(time)
  if @ticks_since_change > @ticks_due(time) { @rewind_to(time) }
  events
}

// A change takes effect at once, so even the briefest tap lasts for a tick.
fn Timeline.ticks_due(self, time: Micros) -> Int {
  claim result == @ticks_owed(time)

  skipped = @skips_since_change.sum(skip => skip.to - skip.from)
  1 + ticks_in(max(time - @changed_at - skipped, 0))
}

// A change that's only heard after a stall is timed as if it had been heard at once.
fn Timeline.forget_skips_after(edit self, time: Micros) {
  first = @skips_since_change.find_where(skip => skip.to > time) else return
  @latest_time = @skips_since_change[first].from
  @skips_since_change.truncate(first)
}

// A busy page can hear of a change after it has played a later frame, and those ticks are undone.
fn Timeline.rewind_to(edit self, time: Micros) {
  proved require @ticks_owed(time) <= @ticks_since_change
  claim if @game.night.water.is_dry() { (old @game.night).water.is_dry() }

  proof stays_over(@game_at_change.night, @is_held, @ticks_owed(time), @ticks_since_change)
  @game = @game_at_change
  @ticks_since_change = 0
  _ = @play_up_to(@ticks_due(time))
}

spec fn ticks_lasted(micros: Int) -> Int { 1 + micros * 60 / 1_000_000 }

spec fn Timeline.time_played(self, time: Int) -> Int {
  time - @changed_at - @skips_since_change.sum(skip => skip.to - skip.from)
}

spec fn Timeline.ticks_owed(self, time: Int) -> Int { ticks_lasted(max(@time_played(time), 0)) }

// The night this many ticks after the latest change.
spec fn Timeline.night_after(self, ticks: Int) -> Night? {
  @game_at_change.night.after_ticks(@is_held, ticks)
}

spec fn Timeline.has_same_change_as(self, other: Timeline) -> Bool {
  @is_held == other.is_held
    and @changed_at == other.changed_at
    and identical(@game_at_change, other.game_at_change)
}

// There's no stall or pause between the latest change and this time.
spec fn Timeline.is_unbroken_until(self, time: Int) -> Bool {
  match @skips_since_change.first() {
    some(skip) => time < skip.to and time <= skip.from + longest_gap
    none => time <= @latest_time + longest_gap
  }
}

// It has played up to the latest time that it knows of, so no late change has just rewound it.
pub spec fn Timeline.is_up_to_date(self) -> Bool {
  @ticks_since_change == @ticks_owed(@latest_time)
    and every skip in @skips_since_change { skip.to <= @latest_time }
}
