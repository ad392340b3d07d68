// The most applause that any night has earned, finished or not.

// A night may save several times, so a record that equals its applause may be its own. `is_tied`
// says that another night has earned as much.
pub data Record { applause: Int, is_tied: Bool }

// Takes in a night's applause, and returns whether that beats every other night's. `earlier` is
// what the same night saved last.
pub fn Record.enter(edit self, applause: Int, earlier: Int?) -> Bool {
  claim @applause == max(old @applause, applause)

  if applause > @applause {
    self = Record { applause, is_tied: false }
  } else if applause == @applause and earlier != applause {
    @is_tied = true
  }

  applause == @applause and not @is_tied
}
