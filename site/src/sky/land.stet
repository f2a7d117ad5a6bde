// The hills, and the towers that stand on them.
import browser
import random
import vectors { vec2 }
import extra/perlin
import ../rules/rods { Rod }
import ../rules/words
import ./layout { Layout, Point }
import ./paint { Pen }
import ./towers

pub fn draw_land(pen: Pen, layout: Layout, rods: [Rod], seconds: F64) {
  draw_ridge(pen, layout, 0.855, "#3b3463", 4)
  draw_ridge(pen, layout, 0.89, "#27254d", 9)
  for rod in rods { place_tower(pen, layout, rod, seconds) }
  hilltops = rods.map(rod => foot_of(layout, rod))
  fill_below(pen, layout, towers.silhouette, x => ground_level(layout, hilltops, x))
  draw_pines(pen, layout, hilltops)
  for rod in rods { draw_caption(pen, layout, rod) }
}

// A higher rod gets part of its height from a hill, and the rest from a taller tower.
fn foot_of(layout: Layout, rod: Rod) -> Point {
  rise = F64(words.longest - rod.spot.row) * 0.04
  vec2(layout.point(rod.spot).x, layout.height * (0.925 - rise))
}

fn ground_level(layout: Layout, hilltops: [Point], x: F64) -> F64 {
  plain = layout.height * 0.93
  var level = plain
  for top in hilltops {
    distance = (x - top.x) / (layout.column_width() * 2.1)
    level = min(level, plain - (plain - top.y) * (-distance.abs().powi(3)).exp())
  }

  level
}

fn fill_below(pen: Pen, layout: Layout, color: Str, level: fn(F64) -> F64) {
  steps = 160
  pen.begin_path()
  pen.move_to(0, layout.height)
  for step in 0..=steps {
    x = layout.width * F64(step) / F64(steps)
    pen.line_to(x, level(x))
  }

  pen.line_to(layout.width, layout.height)
  pen.fill_style = color
  pen.fill()
}

fn draw_ridge(pen: Pen, layout: Layout, share: F64, color: Str, seed: u64) {
  noise = perlin.Noise { grid_spacing: layout.height * 0.5, seed, octaves: 4 }
  fill_below(pen, layout, color, x => layout.height * (share + 0.045 * noise.sample(x, 0.5)))
}

fn draw_pines(pen: Pen, layout: Layout, hilltops: [Point]) {
  pine = Path2D("M0 -24L5 -14H2L8 -5H4L10 4V12H-10V4L-4 -5H-8L-2 -14H-5Z")
  var dice = random.new(2)
  for _ in 0..44 {
    x = dice.float() * layout.width
    size = layout.scale() * (0.55 + 0.6 * dice.float())
    if hilltops.any(top => (top.x - x).abs() < 48.0 * layout.scale()) { continue }
    pen.save()
    pen.translate(x, ground_level(layout, hilltops, x))
    pen.scale(size, size)
    pen.fill(pine)
    pen.restore()
  }
}

fn place_tower(pen: Pen, layout: Layout, rod: Rod, seconds: F64) {
  tip = layout.point(rod.spot)
  scale = layout.scale()

  // The foot is a little underground, so that no gap shows on a slope.
  foot = (foot_of(layout, rod).y - tip.y) / scale + 10.0
  pen.save()
  pen.translate(tip.x, tip.y)
  pen.scale(scale, scale)
  towers.draw_tower(pen, rod.tower, foot, rod.word is not none, seconds)
  pen.restore()
}

fn draw_caption(pen: Pen, layout: Layout, rod: Rod) {
  place = vec2(layout.point(rod.spot).x, layout.height * 0.965)
  size = max(15.0 * layout.scale(), 9.0)
  match rod.word {
    some(word) => paint.write(pen, word, place, size, "#ffd37a")
    none => paint.write(pen, rod.tower.title, place, size * 0.9, "#8f93c4")
  }
}
