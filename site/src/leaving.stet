// Hears the player leave the window.
import browser
import ./inputs

// A test's browser can't lose the focus without hiding its tab. This lets a test do just that.
pub port WindowEvents {
  wait_for(names: List<Text>) within forever -> heard
}

pub data BrowserWindowEvents {}

pub BrowserWindowEvents is WindowEvents {
  fn wait_for(self, names: List<Text>) -> WindowEvents.wait_for {
    await Window.wait_for(names)
    :heard
  }
}

// A key that's let go in another window is never reported, and would pour the dish dry.
task pause_when_left {
  loop {
    match await WindowEvents.wait_for(["blur", "visibilitychange", "pagehide"]) {
      :heard => inputs.leave()
      :canceled => return
      else => panic("the browser can't report leaving the window")
    }
  }
}
