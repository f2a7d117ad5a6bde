// The bolt itself.
import browser
import ../rules/bolt { Bolt, beginnings }
import ./layout { Layout }
import ./motion { Motion }
import ./paint { Pen }
import ./shapes { part_of, segment_line }

const violet = "150 130 255"
const surge_seconds = 0.9

pub fn draw_bolt(pen: Pen, layout: Layout, bolt: Bolt, motion: Motion) {
  for segment, share in motion.growth {
    pen.begin_path()
    paint.trace_line(pen, part_of(segment_line(layout, segment), share))

    // The more words share a segment, the thicker it is. With none, it has only been typed.
    users = bolt.words.count(word => word.starts_with(segment))
    if users == 0 {
      shine(pen, layout, paint.gold, 1.3, 0.85)
    } else {
      shine(pen, layout, violet, 0.4 + 1.8 * F64(users).sqrt(), 1.0)
    }
  }

  for word, age in motion.word_ages {
    if age < surge_seconds {
      draw_surge(pen, layout, motion, word, 1.0 - age / surge_seconds)
    }
  }

  // This hides the bolt's blunt end.
  paint.glow(pen, layout.origin(), layout.row_height() * 0.7, "240 235 255", 1.0)
}

// A new word flares along its whole path, trunk and all.
fn draw_surge(pen: Pen, layout: Layout, motion: Motion, word: Str, strength: F64) {
  pen.begin_path()
  for segment in beginnings(word) {
    share = motion.growth.get(segment) else 0.0
    paint.trace_line(pen, part_of(segment_line(layout, segment), share))
  }

  shine(pen, layout, violet, 2.0 + 4.0 * strength, strength)
}

// Strokes the pen's path as a white-hot line in a colored haze.
pub fn shine(pen: Pen, layout: Layout, rgb: Str, width: F64, strength: F64) {
  core = width * layout.scale().sqrt()
  pen.global_composite_operation = :lighter
  for (spread, alpha) in [(9.0, 0.03), (6.5, 0.045), (4.5, 0.07), (3.0, 0.12), (1.9, 0.35)] {
    paint.stroke(pen, "rgb({rgb} / {alpha * strength})", core * spread)
  }

  paint.stroke(pen, "rgb(255 255 255 / {strength})", core)
  pen.global_composite_operation = :source_over
}
