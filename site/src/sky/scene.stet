// The canvas, and the loop that paints it.
import browser
import ../play
import ./layout { Layout }
import ./motion { Motion }
import ./paint { Pen }
import ./picture { Picture }
import ./weather

pub view Sky() {
  live reached = play.rods.count(rod => rod.word is not none)

  <canvas
    role="img"
    aria-label="A storm, whose bolt reaches {@reached} of five rods"
    on.mount={await animate(element)}
  ></canvas>
}

fn animate(canvas: HTMLCanvasElement) {
  pen = canvas.get_context("2d") else return
  clouds = weather.gather_clouds()
  var motion = Motion(), last_frame = await Window.next_frame()
  loop {
    now = await Window.next_frame()
    motion.advance(play.game, play.leader, min(now - last_frame, 250.0) / 1000.0)
    last_frame = now

    (width, height) = (F64(canvas.client_width), F64(canvas.client_height))
    if width == 0.0 or height == 0.0 { continue }
    layout = Layout { width, height, reach: motion.reach }
    fit_pixels(pen, layout)
    seconds = now / 1000.0
    Picture { layout, game: play.game, leader: play.leader, motion, clouds, seconds }.draw(pen)
  }
}

// Gives the canvas as many pixels as the screen has there, up to twice its size.
fn fit_pixels(pen: Pen, layout: Layout) {
  ratio = min(window.device_pixel_ratio, 2.0)
  (width, height) = ((layout.width * ratio).round(), (layout.height * ratio).round())
  canvas = pen.canvas
  if F64(canvas.width) != width or F64(canvas.height) != height {
    canvas.width = width
    canvas.height = height
  }

  pen.set_transform(ratio, 0, 0, ratio, 0, 0)
  pen.line_cap = :round
  pen.line_join = :round
}
