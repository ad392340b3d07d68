// Ways for a test to play the page.
import test_tabs { BrowserTab, css, wait }
import ./tabs { caption_of }

pub type Grip = space | arrow | finger

pub fn set_grip(tab: BrowserTab, grip: Grip, is_down: Bool) {
  match grip {
    :space => if is_down { tab.key_down("space") } else { tab.key_up("space") }
    :arrow => if is_down { tab.key_down("down") } else { tab.key_up("down") }
    :finger => if is_down { tab.finger_down(css("canvas"), 100.0, 100.0) } else { tab.finger_up() }
  }
}

pub fn hold_space(tab: BrowserTab, time: Duration) {
  tab.key_down("space")
  wait(time)
  tab.key_up("space")
}

// This ends in the middle of the last tick.
pub fn time_of(ticks: Int) -> Duration { Duration.from_ms(ticks * 1000 / 60 - 8) }

pub fn look_away(tab: BrowserTab) {
  tab.hide()
  tab.show()
}

// This earns 10, from the start of a night.
pub fn nod_to_child(tab: BrowserTab) {
  wait(3s)
  hold_space(tab, 100ms)
}

// From the nod until the cook's third lamp.
pub fn wait_for_cook() { wait(3100ms) }

// This earns 20 more, from his third lamp.
pub fn bow_to_cook(tab: BrowserTab) {
  hold_space(tab, 200ms)
  wait(150ms)
  hold_space(tab, 800ms)
  wait(1200ms)
}

// Pours the dish dry, and gives the caption from its applause on. Between guests, that earns no
// more.
pub fn finish(tab: BrowserTab) -> Text {
  if tab.is_visible("Resume") { tab.press("p") }
  hold_space(tab, 4s)
  caption_of(tab).cut_text(", for ").1 else panic("the night didn't end")
}

pub fn play_again(tab: BrowserTab) {
  wait(1200ms)
  tab.press("space")
}

// Begins a try, and from its first lamp, leaves the button and holds it by turns.
pub fn begin_try(tab: BrowserTab, spans: [Int]) {
  tab.press("space")
  for i, ticks in spans {
    if i % 2 == 1 {
      hold_space(tab, time_of(ticks))
    } else {
      wait(time_of(ticks + (if i == 0 { 80 } else { 0 })))
    }
  }
}

pub fn play_try(tab: BrowserTab, spans: [Int]) {
  begin_try(tab, spans)
  wait(3500ms)
}

pub const clean_for_cook = [60, 12, 12, 42]
