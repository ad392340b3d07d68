// What the page is doing. Only play.stet moves it from one phase to another.

pub type Phase =
  | title
  // The player has a night or a try under way.
  | playing
  | paused
  // The tally has just appeared. The button does nothing yet, so that a late press can't skip it.
  | ending
  | over
  // The rest belong to practice. The stamp card is open, and then a card invites a try.
  | picking
  | ready
  // He's playing a try by himself, for Show me.
  | showing
  | show_paused
  // A try's verdict is showing, but a press that's heard late could still take it back.
  | judging
  | judged

// A night, a try or Show me has begun and not ended, so it can be paused or resumed.
pub fn Phase.is_under_way(self) -> Bool { @is_running() or @is_paused() }

pub fn Phase.is_running(self) -> Bool { self is :playing | :showing }

pub fn Phase.is_paused(self) -> Bool { self is :paused | :show_paused }

pub fn Phase.is_show_me(self) -> Bool { self is :showing | :show_paused }

// Time passes in the game, and the player's presses reach it.
pub fn Phase.follows_button(self) -> Bool { self is :playing | :judging }

// A night's tally or a try's verdict is showing.
pub fn Phase.has_ended(self) -> Bool { self is :ending | :over | :judging | :judged }

// A try can begin, since any before it has been counted.
pub fn Phase.awaits_try(self) -> Bool { self is :ready | :judged }

pub fn Phase.is_between_tries(self) -> Bool { @awaits_try() or self == :judging }

// A night's end isn't taken back, and nor is a try that has been counted.
pub fn Phase.can_be_taken_back(self) -> Bool { @is_under_way() or self == :judging }

// The phase after a pause, which leaves alone whatever isn't under way.
pub fn Phase.on_pause(self) -> Phase {
  match self {
    :playing => :paused
    :showing => :show_paused
    else => self
  }
}

pub fn Phase.on_resume(self) -> Phase {
  match self {
    :paused => :playing
    :show_paused => :showing
    else => self
  }
}
