// The canvas, which shows a new picture on every frame.
import browser
import ./play
import ./art/backdrop { backdrop }
import ./art/picture { height }
import ./art/scene { draw_scene }

const narrowest = 216
const widest = 640

pub view Screen() {
  <canvas
    height={height}
    role="img"
    aria-label="A kappa at a riverside festival, with a line of guests waiting to greet him"
    on.mount={await animate(element)}
  ></canvas>
}

fn animate(canvas: HTMLCanvasElement) {
  pen = canvas.get_context("2d") else return
  loop {
    width = fitting_width(canvas)
    canvas.width = width
    scenery = backdrop(width)
    image = pen.create_image_data(width, height)
    while fitting_width(canvas) == width {
      play.advance_to(await Window.next_frame())
      var frame = copy scenery
      draw_scene(edit frame, play.timeline.game, play.clock)
      image.data.update((edit bytes) => frame.write_rgba(edit bytes))
      pen.put_image_data(image, 0, 0)
    }
  }
}

// The width at which the picture has the same shape as the room that the canvas has been given.
fn fitting_width(canvas: HTMLCanvasElement) -> Int {
  (height * canvas.client_width).ceil_div(max(canvas.client_height, 1)).clamp(narrowest, widest)
}
