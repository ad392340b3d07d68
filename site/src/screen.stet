// The canvas, which shows a new picture on every frame.
import browser
import ./inputs
import ./play
import ./rules/night { Night }
import ./rules/timeline { to_micros }
import ./saved
import ./art/backdrop { backdrop }
import ./art/cards { draw_ending, draw_lesson, draw_pause, draw_prompt, draw_title, draw_verdict }
import ./art/picture { Picture, height }
import ./art/scene { draw_scene }
import ./art/signs { draw_practice_sign, draw_show_me }

const narrowest = 216
const widest = 640

// A test's browser draws a frame at every step. This lets a test put its presses between frames.
pub port Frames {
  next() within forever -> due(F64)
}

pub data BrowserFrames {}

pub BrowserFrames is Frames {
  fn next(self) -> Frames.next { :due(await Window.next_frame()) }
}

live description = describe(play.timeline.game.night)

fn describe(night: Night) -> Text {
  (kappa, water) = (night.kappa, night.water)
  posture = if kappa.is_tipped() {
    "bowing"
  } else if kappa.bend > 0 {
    "dipping"
  } else {
    "upright"
  }

  "The kappa is {posture}. Drops: {water.in_dish} in the dish, {water.in_air()} in the air, {water.on_ground} on the ground."
}

pub view Screen() {
  <canvas
    height={height}
    role="img"
    aria-label={@description}
    on.mount={await animate(element)}
  ></canvas>
}

fn animate(canvas: HTMLCanvasElement) {
  pen = canvas.get_context("2d") else return
  loop {
    width = fitting_width(canvas)
    canvas.width = width
    scenery = backdrop(width)
    image = pen.create_image_data(width, height)

    // Setting the width wiped the canvas, so this draws before it waits.
    while fitting_width(canvas) == width {
      var frame = copy scenery
      draw_scene(edit frame, play.timeline.game, play.clock)
      draw_overlay(edit frame)
      image.data.update((edit bytes) => frame.write_rgba(edit bytes))
      pen.put_image_data(image, 0, 0)
      match await Frames.next() {
        :due(time) => inputs.hear_frame(to_micros(time))
        :canceled => return
        else => panic("the browser gave no frame")
      }
    }
  }
}

// The signs, the card and the prompt that this phase has over the scene.
fn draw_overlay(edit frame: Picture) {
  if play.is_practice and play.phase != :picking {
    draw_practice_sign(edit frame, play.in_a_row, saved.stamps.has(play.lesson))
  }

  if play.phase.is_show_me() { draw_show_me(edit frame, play.timeline.is_held) }
  match play.phase {
    :title => draw_title(edit frame, play.clock)
    :playing | :picking | :showing => {}
    :paused => draw_pause(edit frame, is_mid_press: play.timeline.is_held)
    :show_paused => draw_pause(edit frame, is_mid_press: false)
    :ending | :over => draw_ending(edit frame, play.timeline.game, saved.best_applause)
    :ready => draw_lesson(edit frame, play.lesson)
    :judging | :judged =>
      draw_verdict(edit frame, play.timeline.game, play.practice.has_earned_stamp())
  }

  if play.phase == :over { draw_prompt(edit frame, "PRESS SPACE OR TAP TO PLAY AGAIN") }
}

// The width at which the picture has the same shape as the room that the canvas has been given.
fn fitting_width(canvas: HTMLCanvasElement) -> Int {
  (height * canvas.client_width).ceil_div(max(canvas.client_height, 1)).clamp(narrowest, widest)
}
