// Ways for a test to choose the page's frames. Such a test says `with Frames = ChosenFrames {}`,
// and the page then draws only when it's given a frame. Times here are in milliseconds.
import test_tabs { BrowserTab, wait }
import ../screen { Frames }
import ./moves { Grip, set_grip }
import ./tabs { scene_of, under_a_toss }

// Frames are timed from `now`, which only `pass_time` moves. A plain `wait` moves the page's clock
// alone, and so comes out of the gap before the next frame.
pub shared data ChosenFrames { now: Int = 0, due: F64? = none }

pub ChosenFrames is Frames {
  fn next(edit self) -> Frames.next {
    if @due.take() is some(time) { :due(time) } else { :timed_out }
  }
}

with Frames = ChosenFrames {}

// Gives a frame at once. While it's ahead of the clock, whatever the page hears is late.
pub fn give_frame(ahead: Int) { Frames.due = F64(Frames.now + ahead) }

pub fn pass_time(time: Int) {
  Frames.now += time
  wait(Duration.from_ms(time))
}

// Gives the frame that's due after this gap, and waits until then.
pub fn next_frame(gap: Int) {
  give_frame(ahead: gap)
  pass_time(gap)
}

// Gives two frames a second for this long.
pub fn show_frames(time: Int) {
  for _ in 0..time by 500 { next_frame(500) }
}

// A dip of over 283 ms gives a high toss, and no other stays up for two seconds. The dip ended less
// than half a second after the latest frame.
pub fn is_toss_high(tab: BrowserTab) -> Bool {
  show_frames(2500)
  scene_of(tab) == under_a_toss
}

pub type Move = down(Grip) | up(Grip) | pause

// Each move comes that long into the stall. A browser may hand them over before the frame that ends
// it, or after.
pub data Stall { length: Int, is_heard_late: Bool, moves: List<(Int, Move)> }

pub fn freeze(tab: BrowserTab, stall: Stall) {
  if stall.is_heard_late { give_frame(ahead: stall.length) }
  var elapsed = 0
  for (time, move) in stall.moves {
    pass_time(time - elapsed)
    elapsed = time
    match move {
      :down(grip) => set_grip(tab, grip, true)
      :up(grip) => set_grip(tab, grip, false)
      :pause => tab.press("p")
    }
  }

  if not stall.is_heard_late { give_frame(ahead: stall.length - elapsed) }
  pass_time(stall.length - elapsed)
}
