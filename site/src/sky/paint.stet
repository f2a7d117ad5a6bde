// Small strokes that the rest of the picture is made of.
import browser
import math { tau }
import ./layout { Point }

pub type Pen = CanvasRenderingContext2D

pub const gold = "255 206 120"

// Adds a line through the points to the pen's path.
pub fn trace_line(pen: Pen, points: [Point]) {
  for i, point in points {
    if i == 0 { pen.move_to(point.x, point.y) } else { pen.line_to(point.x, point.y) }
  }
}

pub fn stroke(pen: Pen, color: Str, width: F64) {
  pen.stroke_style = color
  pen.line_width = width
  pen.stroke()
}

pub fn disc(pen: Pen, center: Point, radius: F64, color: Str) {
  pen.fill_style = color
  pen.begin_path()
  pen.arc(center.x, center.y, radius, 0, tau)
  pen.fill()
}

// A light that fades toward its edge. Its color is three numbers, such as "255 200 120".
pub fn glow(pen: Pen, center: Point, radius: F64, rgb: Str, strength: F64) {
  light = pen.create_radial_gradient(center.x, center.y, 0, center.x, center.y, radius)
  light.add_color_stop(0, "rgb({rgb} / {strength})")
  light.add_color_stop(0.35, "rgb({rgb} / {strength * 0.4})")
  light.add_color_stop(0.7, "rgb({rgb} / {strength * 0.1})")
  light.add_color_stop(1, "rgb({rgb} / 0)")
  pen.fill_style = light
  pen.fill_rect(center.x - radius, center.y - radius, 2.0 * radius, 2.0 * radius)
}

pub fn write(pen: Pen, text: Str, center: Point, size: F64, color: Str) {
  pen.font = "600 {size}px system-ui, sans-serif"
  pen.text_align = :center
  pen.fill_style = color

  // A capital is about 0.72 of the font's size high.
  pen.fill_text(text, center.x, center.y + size * 0.36)
}
