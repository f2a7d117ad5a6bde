// The flash that a finished bolt releases. The sky holds its breath, the whole bolt strikes twice,
// and an afterglow stays. Each function takes the seconds since the last rod was reached.
import browser
import random
import vectors { vec2 }
import ../rules/bolt { Bolt }
import ../rules/path { Spot }
import ./layout { Layout }
import ./lightning { shine }
import ./paint { Pen }
import ./shapes { segment_line, twigs }

pub const hush_seconds = 0.8
const second_strike = 0.45
const spark_seconds = 1.6

// How much the flash lights the sky, from 0 to 1.
pub fn glare(age: F64) -> F64 {
  since = age - hush_seconds
  if since < 0.0 { return 0.0 }
  if since < second_strike {
    (-2.6 * since).exp()
  } else {
    0.8 * (1.2 * (second_strike - since)).exp()
  }
}

// The letters make way for the flash, and then come back.
pub fn letter_opacity(age: F64) -> F64 { max(1.0 - age / hush_seconds, age - 2.8).clamp(0.0, 1.0) }

// This goes behind the land, so that the towers stand out against it.
pub fn light_sky(pen: Pen, layout: Layout, age: F64) {
  if age < hush_seconds {
    pen.fill_style = "rgb(3 4 14 / {0.6 * age / hush_seconds})"
    pen.fill_rect(0, 0, layout.width, layout.height)
    return
  }

  pen.global_composite_operation = :color_dodge
  paint.glow(pen, layout.origin(), layout.height * 2.2, "196 192 178", glare(age))
  pen.global_composite_operation = :source_over
  pen.fill_style = "rgb(190 180 255 / {0.2 * glare(age)})"
  pen.fill_rect(0, 0, layout.width, layout.height)
}

pub fn draw_strike(pen: Pen, layout: Layout, bolt: Bolt, age: F64) {
  if age < hush_seconds { return }
  pen.begin_path()
  for segment in bolt.segments {
    for twig in twigs(layout, segment) { paint.trace_line(pen, twig) }
  }

  shine(pen, layout, "170 160 255", 0.6 + 0.3 * glare(age), 0.3 + 0.7 * glare(age))

  pen.begin_path()
  for segment in bolt.segments { paint.trace_line(pen, segment_line(layout, segment)) }
  shine(pen, layout, "170 160 255", 1.8 + 2.2 * glare(age), 1.0)
}

// A shower from a rod's tip, `since` seconds after it was struck.
pub fn draw_sparks(pen: Pen, layout: Layout, rod: Spot, since: F64, count: Int) {
  if not (0.0 <= since < spark_seconds) { return }
  tip = layout.point(rod)
  var dice = random.new(rod.column)
  pen.begin_path()
  for _ in 0..count {
    speed = vec2(dice.normal() * 60.0, -40.0 - dice.float() * 160.0)
    trail = [max(since - 0.04, 0.0), since].map(t => speed * t + vec2(0.0, 150.0 * t * t))
    paint.trace_line(pen, trail.map(offset => tip + offset * layout.scale()))
  }

  paint.stroke(pen, "rgb({paint.gold} / {1.0 - since / spark_seconds})", 1.6)
}
