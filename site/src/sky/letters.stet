// The letters that are written on the bolt.
import browser
import ../rules/path { Spot, bend }
import ../rules/rods { Rod }
import ./badges { Badge, badges_of, edge_width }
import ./balloon
import ./layout { Layout }
import ./motion { Motion }
import ./next_letters { NextLetter }
import ./paint { Pen }

pub table Look | fill: Str | edge: Str | ink: Str {
  paid         | "#211c58" | "#b9b0ff" | "#ffffff"
  typed        | "#2a2140" | "#ffd37a" | "#ffe6b0"
  on_rod       | "#ffd37a" | "#fff3d6" | "#14102a"
}

// A balloon gets a mark in place of a badge.
pub fn draw_letters(
  pen: Pen,
  layout: Layout,
  motion: Motion,
  rods: [Rod],
  balloons: [Spot],
  typed: Str,
) {
  for badge in badges_of(motion.grown()) {
    if balloons.has(badge.spot) {
      balloon.mark_hit(pen, layout, badge.spot)
      continue
    }

    look: Look = if rods.any(rod => rod.spot == badge.spot and rod.word is not none) {
      :on_rod
    } else if badge.segments.any(segment => typed.starts_with(segment)) {
      :typed
    } else {
      :paid
    }

    draw_badge(pen, layout, badge, look)
  }
}

fn draw_badge(pen: Pen, layout: Layout, badge: Badge, look: Look) {
  (center, radius) = (layout.point(badge.spot), layout.badge_radius())
  half_width = badge.half_width(layout)
  pen.begin_path()
  pen.round_rect(center.x - half_width, center.y - radius, 2.0 * half_width, 2.0 * radius, radius)
  pen.fill_style = look.fill
  pen.fill()
  paint.stroke(pen, look.edge, edge_width)
  paint.write(pen, badge.text(), center, radius * 1.15, look.ink)
}

// Each has a dark backing, so that it can be read where the bolt passes behind it.
pub fn draw_next_letters(pen: Pen, layout: Layout, offered: [NextLetter]) {
  size = layout.badge_radius()
  for next in offered {
    letter = next.letters[next.letters.size - 1]
    color = if bend(letter) < 0 { "#7fd8ff" } else { "#ffb08a" }
    paint.disc(pen, next.point, next_letters.disc_radius(layout), "#12142f")
    paint.write(pen, "{Char(letter)}", next.point, size * 1.05, color)
  }
}
