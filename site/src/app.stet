// The Very Polite Kappa, a festival game for one button.
import icons { Icon }
import ./captions
import ./controls { follow_left_button, press_key, press_pointer, release_key, release_pointer }
import ./inputs
import ./key_times { note_key_times }
import ./leaving { BrowserWindowEvents, WindowEvents }
import ./phase { Phase }
import ./play
import ./rules/timeline { to_micros }
import ./saved
import ./screen { BrowserFrames, Frames, Screen }
import ./stamp_card { StampCard }

with Frames = BrowserFrames {}
with WindowEvents = BrowserWindowEvents {}

view Page() {
  <main
    class="dark"
    on.mount={note_key_times()}
    on.keydown={press_key(event)}
    on.keyup={release_key(event)}
  >
    <h1 class="sr-only">"The Very Polite Kappa"</h1>
    <Stage/>
    if play.phase == :picking { <StampCard/> }
    <footer class.practice={play.is_practice}>
      <p role="status">{captions.line}</p>
      <div class="sr-only account" aria-live="polite">{captions.account}</div>
      <PracticeButtons/>
      if play.phase.is_between_tries() { <ShowMeButton/> } else { <PauseButton/> }
      <MuteButton/>
    </footer>
  </main>
}

// The whole stage is the button. With a handler for moves, it hears a release outside its edges
// too.
view Stage() {
  <div
    class="stage"
    on.pointerdown={press_pointer(event)}
    on.pointermove={follow_left_button(event)}
    on.pointerup={release_pointer(event)}
    on.pointercancel={release_pointer(event)}
    on.contextmenu.prevent={}
  >
    <Screen/>
    if pad_label(play.phase) is some(label) {
      <div class="pad" class.held={play.phase.is_running() and play.timeline.is_held}>{label}</div>
    }
  </div>
}

table pad_label(phase: Phase) -> Str? {
  :title                   => "Begin"
  :playing                 => "Hold to bend"
  :paused                  => "Go on"
  :ending                  => "Good night"
  :over                    => "Play again"
  :picking                 => none
  :ready                   => "Try"
  :showing or :show_paused => "Watch him"
  :judging or :judged      => "Try again"
}

view PracticeButtons() {
  if play.is_practice {
    <button on.click={play.go_to_title(to_micros(event.time_stamp))}>
      <Icon name={icons.house}/>
      "Title"
    </button>
    <button
      disabled={play.phase == :picking}
      on.click={play.go_to_picker(to_micros(event.time_stamp))}
    >
      <Icon name={icons.stamp}/>
      "Pick"
    </button>
  } else if not play.phase.is_under_way() {
    <button on.click={play.go_to_picker(to_micros(event.time_stamp))}>
      <Icon name={icons.stamp}/>
      "Practice"
    </button>
  }
}

view ShowMeButton() {
  <button on.click={play.show_me(to_micros(event.time_stamp))}>
    <Icon name={icons.eye}/>
    "Show me"
  </button>
}

view PauseButton() {
  <button
    disabled={not play.phase.is_under_way()}
    on.click={inputs.toggle_pause(to_micros(event.time_stamp))}
  >
    if play.phase.is_paused() {
      <Icon name={icons.play}/>
      "Resume"
    } else {
      <Icon name={icons.pause}/>
      "Pause"
    }
  </button>
}

view MuteButton() {
  <button on.click={saved.toggle_sound()}>
    if saved.is_muted {
      <Icon name={icons.volume_x}/>
      "Unmute"
    } else {
      <Icon name={icons.volume_2}/>
      "Mute"
    }
  </button>
}
