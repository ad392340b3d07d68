// Turns the browser's times into the game's ticks.
//
// Ticks are counted from the moment that the button last changed, and not from a frame. So a press
// of a given length lasts the same number of ticks on any screen, wherever it falls between frames.
import ./events { Event }
import ./game { Game }
import ./toss { ticks_per_second }

// Times are whole microseconds since the page opened. With the browser's floats, a press's length
// would be rounded up or down according to when it began.
pub type Micros = Int

const micros_per_second = 1_000_000

pub fn to_micros(milliseconds: F64) -> Micros {
  (milliseconds * 1000.0).round().to_int() else panic("the browser gave an impossible time")
}

pub fn ticks_in(time: Micros) -> Int { time * ticks_per_second / micros_per_second }

// If the page stalls for longer than this, the game waits for it.
const longest_gap = 700_000

// A stall or a pause, which isn't played.
data Skip { from: Micros, to: Micros }

pub type Timeline {
  pub readonly game: Game,
  pub readonly is_held: Bool = false,
  game_at_change: Game,
  changed_at: Micros,
  ticks_since_change: Int = 0,
  skips_since_change: List<Skip> = [],
  latest_time: Micros,
}

pub fn Timeline.new(game: Game, time: Micros) -> Timeline {
  Timeline { game, game_at_change: game, changed_at: time, latest_time: time }
}

pub fn Timeline.advance_to(edit self, time: Micros) -> List<Event> {
  if time - @latest_time > longest_gap { @skip_to(time) }
  @latest_time = max(@latest_time, time)

  var events = List<Event>()
  while @ticks_since_change < @ticks_due(time) {
    events.append(@game.step(@is_held))
    @ticks_since_change += 1
  }

  events
}

// Lets the time pass without playing it, as after a pause.
pub fn Timeline.skip_to(edit self, time: Micros) {
  @skips_since_change.push(Skip { from: @latest_time, to: time })
  @latest_time = time
}

pub fn Timeline.set_button(edit self, is_held: Bool, time: Micros) -> List<Event> {
  if is_held == @is_held { return [] }
  @forget_skips_after(time)
  events = @advance_to(time)
  if @ticks_since_change > @ticks_due(time) { @rewind_to(time) }

  @is_held = is_held
  @game_at_change = @game
  @changed_at = time
  @ticks_since_change = 0
  @skips_since_change = []
  events + @advance_to(time)
}

// A change takes effect at once, so even the briefest tap lasts for a tick.
fn Timeline.ticks_due(self, time: Micros) -> Int {
  skipped = @skips_since_change.sum(skip => skip.to - skip.from)
  1 + ticks_in(max(time - @changed_at - skipped, 0))
}

// A change that's only heard after a stall is timed as if it had been heard at once.
fn Timeline.forget_skips_after(edit self, time: Micros) {
  first = @skips_since_change.find_where(skip => skip.to > time) else return
  @latest_time = @skips_since_change[first].from
  @skips_since_change.truncate(first)
}

// A busy page can hear of a change after it has played a later frame, and those ticks are undone.
fn Timeline.rewind_to(edit self, time: Micros) {
  @game = @game_at_change
  @ticks_since_change = 0
  _ = @advance_to(time)
}
