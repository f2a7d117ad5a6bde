// The canvas, and the loop that paints it.
import browser
import ../play
import ./land
import ./layout { Layout }
import ./paint { Pen }
import ./weather

pub view Sky() {
  <canvas role="img" aria-label="A storm at night" on.mount={await animate(element)}></canvas>
}

fn animate(canvas: HTMLCanvasElement) {
  pen = canvas.get_context("2d") else return
  clouds = weather.gather_clouds()
  loop {
    seconds = (await Window.next_frame()) / 1000.0
    layout = Layout { width: F64(canvas.client_width), height: F64(canvas.client_height) }
    if layout.width == 0.0 or layout.height == 0.0 { continue }
    fit_pixels(pen, layout)
    weather.draw_sky(pen, layout)
    weather.draw_rain(pen, layout, seconds)
    weather.draw_clouds(pen, layout, clouds, seconds)
    weather.light_clouds(pen, layout, 0.6)
    land.draw_land(pen, layout, play.rods, seconds)
  }
}

// Gives the canvas as many pixels as the screen has there, up to twice its size.
fn fit_pixels(pen: Pen, layout: Layout) {
  ratio = min(window.device_pixel_ratio, 2.0)
  (width, height) = ((layout.width * ratio).round(), (layout.height * ratio).round())
  canvas = pen.canvas
  if F64(canvas.width) != width or F64(canvas.height) != height {
    canvas.width = width
    canvas.height = height
  }

  pen.set_transform(ratio, 0, 0, ratio, 0, 0)
  pen.line_cap = :round
  pen.line_join = :round
}
