// The Very Polite Kappa, a festival game for one button.
import browser
import icons { Icon }
import widgets/shortcuts { Command }
import ./best_night
import ./captions { account_of, caption_for }
import ./inputs
import ./key_times { key_time, note_key_times }
import ./leaving { BrowserWindowEvents, WindowEvents }
import ./phase { Phase }
import ./play
import ./rules/practice { is_clean_try }
import ./rules/timeline { to_micros }
import ./saved
import ./screen { BrowserFrames, Frames, Screen }
import ./stamp_card { StampCard }

with Frames = BrowserFrames {}
with WindowEvents = BrowserWindowEvents {}

type Shortcut = pause | mute

const commands: List<Command<Shortcut>> = [
  Command { id: :pause, label: "Pause", keys: "p" },
  Command { id: :pause, label: "Pause", keys: "escape" },
  Command { id: :mute, label: "Mute", keys: "m" },
]

var listener = shortcuts.Listener()

live caption = match play.phase {
  :title =>
    "Hold to bend, and let go to spring up. Toss the water, bow beneath it, and rise for the catch."
  :showing | :show_paused => "Practice: Watch when he holds the button, and when he lets go."
  :playing | :paused if play.is_practice =>
    "Practice: {caption_for(play.timeline.game.night.visit, is_try: true)}"
  :playing | :paused => caption_for(play.timeline.game.night.visit)
  :ending | :over => summary()
  :picking => "Pick a guest and a round to practice. Three clean tries in a row earn a stamp. You have {saved.stamps.size} of 56."
  :ready => "Practice: Press to try {play.lesson.guest.title} in round {play.lesson.round}."
  :judging | :judged => "Practice: {verdict_on_try()}"
}

live account = if play.phase.has_ended() { account_of(play.timeline.game.spills) } else { "" }

fn summary() -> Text {
  game = play.timeline.game
  bows = game.night.bows_returned.with_noun("bow", "bows")
  verdict = if best_night.is_new_best {
    "That's your best night yet!"
  } else {
    "Your best is {saved.best_applause}."
  }

  "He returned {bows}, for {game.score.applause} applause. {verdict}"
}

fn verdict_on_try() -> Text {
  night = play.timeline.game.night
  if not is_clean_try(night) {
    return "He lost {night.water.on_ground.with_noun("drop", "drops")}, so he has none in a row."
  }

  stamp = if play.practice.has_earned_stamp() { " The stamp is yours!" } else { "" }
  "A clean try! That's {play.in_a_row} in a row.{stamp}"
}

view Page() {
  <main
    class="dark"
    on.mount={note_key_times()}
    on.keydown={press_key(event)}
    on.keyup={release_key(event)}
  >
    <h1 class="sr-only">"The Very Polite Kappa"</h1>
    <Stage/>
    if play.phase == :picking { <StampCard/> }
    <footer class.practice={play.is_practice}>
      <p role="status">{@caption}</p>
      <div class="sr-only account" aria-live="polite">{@account}</div>
      <PracticeButtons/>
      if play.phase.is_between_tries() { <ShowMeButton/> } else { <PauseButton/> }
      <MuteButton/>
    </footer>
  </main>
}

// Space bends the kappa even while a button has the focus, as it does after a click. Enter works
// that button. The stamp card needs both keys for itself.
fn is_game_key(event: KeyEvent) -> Bool {
  event.key is " " | "ArrowDown" and play.phase != :picking
}

fn press_key(event: KeyEvent) {
  if is_game_key(event) { event.prevent_default() }
  if event.repeat { return }
  if is_game_key(event) { inputs.press(:keyboard(event.key), key_time(event)) }
  shortcut = @listener.press(event, commands) else return
  match shortcut {
    :pause => inputs.toggle_pause(key_time(event))
    :mute => saved.toggle_sound()
  }
}

fn release_key(event: KeyEvent) {
  if not is_game_key(event) { return }
  event.prevent_default()
  inputs.release(:keyboard(event.key), key_time(event))
}

// The whole stage is the button. With a handler for moves, it hears a release outside its edges
// too.
view Stage() {
  <div
    class="stage"
    on.pointerdown={
      if event.button == 0 {
        inputs.press(:pointer(event.id), to_micros(event.time_stamp))
      }
    }
    on.pointermove={follow_left_button(event)}
    on.pointerup={inputs.release(:pointer(event.id), to_micros(event.time_stamp))}
    on.pointercancel={inputs.release(:pointer(event.id), to_micros(event.time_stamp))}
    on.contextmenu.prevent={}
  >
    <Screen/>
    if pad_label(play.phase) is some(label) {
      <div class="pad" class.held={play.phase.is_running() and play.timeline.is_held}>{label}</div>
    }
  </div>
}

// While another mouse button is down, the browser reports a change in the left one as a move.
fn follow_left_button(event: PointerEvent) {
  if event.button != 0 { return }
  mouse = browser.event_of(event.handle)?.as<MouseEvent>() else return
  (is_left_down, is_another_down) = (mouse.buttons % 2 == 1, mouse.buttons > 1)
  if not is_another_down { return }
  if is_left_down {
    inputs.press(:pointer(event.id), to_micros(event.time_stamp))

    // The other may have gone down outside the stage. This fails if they're all up again by now.
    target = mouse.target_element else return
    target.set_pointer_capture(event.id) catch _ {}
  } else {
    inputs.release(:pointer(event.id), to_micros(event.time_stamp))
  }
}

table pad_label(phase: Phase) -> Str? {
  :title                   => "Begin"
  :playing                 => "Hold to bend"
  :paused                  => "Go on"
  :ending                  => "Good night"
  :over                    => "Play again"
  :picking                 => none
  :ready                   => "Try"
  :showing or :show_paused => "Watch him"
  :judging or :judged      => "Try again"
}

view PracticeButtons() {
  if play.is_practice {
    <button on.click={play.go_to_title(to_micros(event.time_stamp))}>
      <Icon name={icons.house}/>
      "Title"
    </button>
    <button
      disabled={play.phase == :picking}
      on.click={play.go_to_picker(to_micros(event.time_stamp))}
    >
      <Icon name={icons.stamp}/>
      "Pick"
    </button>
  } else if not play.phase.is_under_way() {
    <button on.click={play.go_to_picker(to_micros(event.time_stamp))}>
      <Icon name={icons.stamp}/>
      "Practice"
    </button>
  }
}

view ShowMeButton() {
  <button on.click={play.show_me(to_micros(event.time_stamp))}>
    <Icon name={icons.eye}/>
    "Show me"
  </button>
}

view PauseButton() {
  <button
    disabled={not play.phase.is_under_way()}
    on.click={inputs.toggle_pause(to_micros(event.time_stamp))}
  >
    if play.phase.is_paused() {
      <Icon name={icons.play}/>
      "Resume"
    } else {
      <Icon name={icons.pause}/>
      "Pause"
    }
  </button>
}

view MuteButton() {
  <button on.click={saved.toggle_sound()}>
    if saved.is_muted {
      <Icon name={icons.volume_x}/>
      "Unmute"
    } else {
      <Icon name={icons.volume_2}/>
      "Mute"
    }
  </button>
}
