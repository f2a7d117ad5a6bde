// The letters that are written on the bolt.
import browser
import ../rules/path { Spot, bend, spot_after }
import ../rules/rods { Rod }
import ./balloon
import ./layout { Layout, Point }
import ./motion { Motion }
import ./paint { Pen }
import ./targets { Target }

pub table Look | fill: Str | edge: Str | ink: Str {
  paid         | "#211c58" | "#b9b0ff" | "#ffffff"
  typed        | "#2a2140" | "#ffd37a" | "#ffe6b0"
  on_rod       | "#ffd37a" | "#fff3d6" | "#14102a"
}

// Branches may cross at a spot, and then share one badge there. A balloon gets a mark instead.
pub fn draw_letters(
  pen: Pen,
  layout: Layout,
  motion: Motion,
  rods: [Rod],
  balloons: [Spot],
  typed: Str,
) {
  grown = motion.growth.filter((_, share) => share == 1.0).keys()
  for spot, segments in grown.group_by(segment => spot_after(segment)) {
    if balloons.has(spot) {
      balloon.mark_hit(pen, layout, spot)
      continue
    }

    look: Look = if rods.any(rod => rod.spot == spot and rod.word is not none) {
      :on_rod
    } else if segments.any(segment => typed.starts_with(segment)) {
      :typed
    } else {
      :paid
    }

    letters = Set.of(segments.map(segment => "{segment[segment.size - 1..]}")).keys()
    draw_badge(pen, layout, letters.join("·"), layout.point(spot), look)
  }
}

fn draw_badge(pen: Pen, layout: Layout, text: Str, center: Point, look: Look) {
  radius = layout.badge_radius()
  half_width = radius * (0.65 + 0.35 * F64(text.char_count()))
  pen.begin_path()
  pen.round_rect(center.x - half_width, center.y - radius, 2.0 * half_width, 2.0 * radius, radius)
  pen.fill_style = look.fill
  pen.fill()
  paint.stroke(pen, look.edge, 1.3)
  paint.write(pen, text, center, radius * 1.15, look.ink)
}

// Each has a dark backing, so that it can be read where the bolt passes behind it.
pub fn draw_next_letters(pen: Pen, layout: Layout, feelers: [Target]) {
  size = layout.badge_radius()
  for feeler in feelers {
    letter = feeler.letters[feeler.letters.size - 1]
    color = if bend(letter) < 0 { "#7fd8ff" } else { "#ffb08a" }
    paint.disc(pen, feeler.point, size * 0.75, "#12142f")
    paint.write(pen, "{Char(letter)}", feeler.point, size * 1.05, color)
  }
}
