// Turns the browser's times, which are milliseconds, into the game's ticks.
//
// Ticks are counted from the moment that the button last changed, and not from a frame. So a press
// of a given length lasts the same number of ticks on any screen, wherever it falls between frames.
import ./events { Event }
import ./game { Game }
import ./toss { ticks_per_second }

// If the page stalls for longer than this, the game waits for it.
const longest_gap = 700.0

pub type Timeline {
  pub readonly game: Game,
  pub readonly is_held: Bool = false,
  game_at_change: Game,
  changed_at: F64,
  ticks_since_change: Int = 0,
  latest_time: F64,
}

pub fn Timeline.new(game: Game, time: F64) -> Timeline {
  Timeline { game, game_at_change: game, changed_at: time, latest_time: time }
}

pub fn Timeline.advance_to(edit self, time: F64) -> List<Event> {
  if time - @latest_time > longest_gap { @skip_to(time) }
  @latest_time = max(@latest_time, time)

  var events = List<Event>()
  while @ticks_since_change < @ticks_due(time) {
    events.append(@game.step(@is_held))
    @ticks_since_change += 1
  }

  events
}

// Lets the time pass without playing it, as after a pause.
pub fn Timeline.skip_to(edit self, time: F64) {
  @changed_at += time - @latest_time
  @latest_time = time
}

pub fn Timeline.set_button(edit self, is_held: Bool, time: F64) -> List<Event> {
  if is_held == @is_held { return [] }
  if @ticks_since_change > @ticks_due(time) { @rewind_to(time) }
  events = @advance_to(time)

  @is_held = is_held
  @game_at_change = @game
  @changed_at = time
  @ticks_since_change = 0
  events + @advance_to(time)
}

// A change takes effect at once, so even the briefest tap lasts for a tick.
fn Timeline.ticks_due(self, time: F64) -> Int {
  ticks = max(time - @changed_at, 0.0) * F64(ticks_per_second) / 1000.0
  1 + (ticks.floor().to_int() else panic("the browser gave an impossible time"))
}

// A busy page can hear of a change after it has played a later frame, and those ticks are undone.
fn Timeline.rewind_to(edit self, time: F64) {
  @game = @game_at_change
  @ticks_since_change = 0
  _ = @advance_to(time)
}
