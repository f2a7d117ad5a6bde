// The canvas, and the loop that paints it.
import browser
import vectors { vec2 }
import ../play
import ../rules/path { Spot }
import ./layout { Layout }
import ./motion { Motion }
import ./paint { Pen }
import ./picture { Picture }
import ./targets { Frame, Targets }
import ./weather

// It's none until the first frame has been drawn.
var shown: Frame? = none

pub view Sky() {
  var is_over_letter = false
  live reached = play.rods.count(rod => rod.word is not none)

  // A click only saves typing, so the keyboard loses nothing by this not being a control.
  <div
    role="presentation"
    class="sky"
    class.pointing={@is_over_letter}
    on.click={fork_at(event)}
    on.pointermove={@is_over_letter = letters_under(event) is not none}
  >
    <canvas
      role="img"
      aria-label="A storm, whose bolt reaches {@reached} of five rods{whereabouts(play.balloons)}"
      on.mount={await animate(element)}
    ></canvas>
  </div>
}

// Where the balloons are, for a screen reader.
fn whereabouts(balloons: [Spot]) -> Text {
  if balloons.is_empty() { return "" }
  places = balloons.map(spot => {
    side = if spot.column < 0 { "left" } else { "right" }
    column = if spot.column == 0 { "the middle" } else { "{spot.column.abs()} {side}" }
    "{column} in row {spot.row}"
  })

  ". Balloons hang at {places.join(", and at ")}."
}

fn letters_under(event: PointerEvent) -> Text? {
  if play.game.is_won() { return none }
  frame = try @shown
  Targets {
    frame,
    bolt: play.game.bolt,
    balloons: play.balloons,
    typed: play.typed,
    leader: play.leader,
  }.letters_at(vec2(event.x, event.y))
}

fn fork_at(event: PointerEvent) {
  if letters_under(event) is some(letters) { play.retype(letters) }
}

fn animate(canvas: HTMLCanvasElement) {
  pen = canvas.get_context("2d") else return
  clouds = weather.gather_clouds()
  var motion = Motion(), encores = 0, last_frame = await Window.next_frame()
  loop {
    now = await Window.next_frame()
    if replace(edit encores, play.encores) != play.encores { motion.restart_flash() }

    // For someone who asks for less motion, the weather stands still and the rest skips to its end.
    is_calm = Window.matches_media("(prefers-reduced-motion: reduce)")
    seconds = if is_calm { 0.0 } else { now / 1000.0 }
    elapsed = if is_calm { 60.0 } else { min(now - last_frame, 250.0) / 1000.0 }
    motion.advance(play.game, play.leader, elapsed)
    last_frame = now

    (width, height) = (F64(canvas.client_width), F64(canvas.client_height))
    if width == 0.0 or height == 0.0 { continue }
    layout = Layout { width, height, reach: motion.reach }
    @shown = Frame { layout, grown: motion.grown() }
    fit_pixels(pen, layout)
    Picture {
      layout,
      game: play.game,
      typed: play.typed,
      open_rods: play.open_rods,
      motion,
      clouds,
      seconds,
    }.draw(pen)
  }
}

// Gives the canvas as many pixels as the screen has there, up to twice its size.
fn fit_pixels(pen: Pen, layout: Layout) {
  ratio = min(window.device_pixel_ratio, 2.0)
  (width, height) = ((layout.width * ratio).round(), (layout.height * ratio).round())
  canvas = pen.canvas
  if F64(canvas.width) != width or F64(canvas.height) != height {
    canvas.width = width
    canvas.height = height
  }

  pen.set_transform(ratio, 0, 0, ratio, 0, 0)
  pen.line_cap = :round
  pen.line_join = :round
}
