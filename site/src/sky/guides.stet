// What helps the player to aim: the grid, the lines to the next letters, and the rods' tips.
import browser
import vectors { vec2 }
import ../rules/path { Spot }
import ../rules/rods { Rod }
import ../rules/words
import ./layout { Layout }
import ./lightning
import ./next_letters { NextLetter }
import ./paint { Pen }
import ./shapes { crooked, segment_line }

pub fn draw_grid(pen: Pen, layout: Layout) {
  columns = (layout.reach - 0.9).to_int_clamped(0, 24)
  for row in 1..=words.longest {
    pen.fill_style = "rgb(190 195 255 / 0.28)"
    for column in 1 - columns..=columns {
      dot = layout.point(Spot { column, row })
      pen.fill_rect(dot.x - 1.0, dot.y - 1.0, 2, 2)
    }

    margin = layout.point(Spot { column: -columns, row })
    paint.write(pen, "{row}", margin, layout.badge_radius(), "rgb(190 195 255 / 0.45)")
  }
}

// A faint line shows the way that the bolt would take for each next letter.
pub fn draw_ways_ahead(pen: Pen, layout: Layout, offered: [NextLetter], seconds: F64) {
  for i, next in offered {
    pen.begin_path()
    paint.trace_line(pen, segment_line(layout, next.letters))
    shimmer = 0.3 + 0.16 * (seconds * 1.7 + F64(i) * 2.4).sin()
    paint.stroke(pen, "rgb(200 195 255 / {shimmer})", 0.9)
  }
}

// A rod that the typed letters can still reach sends a spark up to meet them, as real ones do.
pub fn draw_tip(pen: Pen, layout: Layout, rod: Rod, is_open: Bool, seconds: F64) {
  tip = layout.point(rod.spot)
  size = layout.badge_radius()
  if not is_open {
    paint.disc(pen, tip, size * 0.3, "#8f93c4")
    return
  }

  phase = seconds * 1.6 + F64(rod.spot.column)
  paint.glow(pen, tip, size * (3.0 + 0.4 * phase.sin()), paint.gold, 0.7)
  flicker = (phase * 4.0).to_int() else 0
  pen.begin_path()
  paint.trace_line(pen, crooked(tip, tip + vec2(0.5 * phase.cos(), -2.2) * size, flicker))
  lightning.shine(pen, layout, paint.gold, 0.9, 0.7)
  paint.disc(pen, tip, size * 0.38, "#ffe6b0")
}
