// A hot-air balloon. The middle of its envelope is pinned to its spot, and only the basket swings.
import browser
import math { tau }
import vectors { vec2 }
import ../rules/path { Spot }
import ./badges { Mark }
import ./layout { Layout }
import ./paint { Pen }

// These have the spot at (0, 0), and the envelope's radius is 10.
const envelope = "M-3 13C-5 9 -10 6 -10 0A10 10 0 0 1 10 0C10 6 5 9 3 13Z"

const stripes =
  "M0 -10C-10 -8 -8 5 -2.2 13H-0.9C-3 5 -4.5 -7 0 -10" + "C4.5 -7 3 5 0.9 13H2.2C8 5 10 -8 0 -10Z"

const ropes = "M-2.6 13L-2 17M2.6 13L2 17"
const basket = "M-3 16.5h6l-0.7 4h-4.6Z"

// `glare` is how much the flash lights it, from 0 to 1.
pub fn draw(pen: Pen, layout: Layout, spot: Spot, seconds: F64, glare: F64) {
  (center, scale) = (layout.point(spot), layout.balloon_radius() / 10.0)
  pen.save()
  pen.translate(center.x, center.y)
  pen.scale(scale, scale)
  pen.rotate(0.09 * (seconds * (0.8 + 0.15 * F64(spot.row) + 0.02 * F64(spot.column))).sin())

  paint.glow(pen, vec2(0.0, 4.0), 24.0, "255 130 140", 0.25 + 0.4 * glare)
  pen.line_width = 0.7
  pen.stroke_style = "#d9b38c"
  pen.stroke(Path2D(ropes))
  for (shape, color) in [(basket, "#b07d52"), (envelope, "#d8385e"), (stripes, "#f2a9a0")] {
    pen.fill_style = color
    pen.fill(Path2D(shape))
  }

  shade(pen, glare)

  // The grid's own dot, made plain.
  paint.disc(pen, vec2(0.0, 0.0), 3.2, "#2a0f2a")
  paint.disc(pen, vec2(0.0, 0.0), 1.7, "#ffffff")
  pen.restore()
}

// The burner warms it from below, its sides fall into shadow, and the flash lights it from above.
fn shade(pen: Pen, glare: F64) {
  burner = pen.create_radial_gradient(0, 11, 0, 0, 3, 14)
  burner.add_color_stop(0, "rgb({paint.gold} / 0.9)")
  burner.add_color_stop(0.5, "rgb(220 90 90 / 0)")
  burner.add_color_stop(1, "rgb(30 20 70 / 0.45)")
  pen.fill_style = burner
  pen.fill(Path2D(envelope))

  flash = pen.create_linear_gradient(0, -10, 0, 13)
  flash.add_color_stop(0, "rgb(245 240 255 / {0.95 * glare})")
  flash.add_color_stop(1, "rgb(245 240 255 / {0.2 * glare})")
  pen.fill_style = flash
  pen.fill(Path2D(envelope))
}

// A ring round the balloon that stopped the bolt, and a cross on its spot.
pub fn mark_hit(pen: Pen, layout: Layout, spot: Spot) {
  (center, radius) = (layout.point(spot), layout.balloon_radius())
  mark = Mark.on(layout)
  paint.disc(pen, center, mark.disc_radius, "#2a0f2a")
  pen.begin_path()
  pen.arc(center.x, center.y, mark.ring_radius, 0, tau)
  for arm in [vec2(0.3, 0.3), vec2(0.3, -0.3)] {
    paint.trace_line(pen, [center - arm * radius, center + arm * radius])
  }

  paint.stroke(pen, "#ffffff", mark.line_width)
}
