// The Very Polite Kappa, a festival game for one button.
import ./play
import ./screen { Screen }

view Page() {
  <main
    on.keydown={press_key(event)}
    on.keyup={play.release(:keyboard(event.key), event.time_stamp)}
  >
    <h1 class="sr-only">"The Very Polite Kappa"</h1>
    <Stage/>
  </main>
}

fn press_key(event: KeyEvent) {
  if event.key is not " " | "ArrowDown" { return }
  event.prevent_default()
  if not event.repeat { play.press(:keyboard(event.key), event.time_stamp) }
}

// The whole stage is the button. With a handler for moves, it hears a release outside its edges
// too.
view Stage() {
  <div
    class="stage"
    on.pointerdown={if event.button == 0 { play.press(:pointer(event.id), event.time_stamp) }}
    on.pointermove={}
    on.pointerup={play.release(:pointer(event.id), event.time_stamp)}
    on.pointercancel={play.release(:pointer(event.id), event.time_stamp)}
    on.contextmenu.prevent={}
  >
    <Screen/>
  </div>
}
