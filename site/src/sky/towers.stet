// The five towers, as SVG paths. Each has the tip of its rod at (0, 0) and its foot at `foot`, so
// one outline suits any height.
import browser
import vectors { vec2 }
import ../rules/rods { Tower }
import ./paint { Pen, gold }

pub const silhouette = "#07081a"

fn outline(tower: Tower, foot: F64) -> Text {
  match tower {
    :lighthouse => "M0 20L12 32H9V47H16V52H11L21 {foot}H-21L-11 52H-16V47H-9V32H-12Z"
    :windmill => "M0 28Q15 34 16 52H13L26 {foot}H-26L-13 52H-16Q-15 34 0 28Z"
    :steeple =>
      "M0 16L12 62H15V66H13V{foot - 52.0}H34L46 {foot - 34.0}H43V{foot}H-13V66H-15V62H-12Z"
    :castle => "M0 20L12 42H9V52H13V46H21V62L17 67V{foot - 36.0}H24v-6h7v6h6v-6h7V{foot}"
      + "H-38V{foot - 34.0}h7v6h7v-6h7V67L-21 62V46H-13V52H-9V42H-12Z"
    :mast => "M-7 28h14v3h-14ZM5 44a8 8 0 0 0 10 12ZM16 {foot - 26.0}h24V{foot}h-24Z"
  }
}

fn windows(tower: Tower, foot: F64) -> Text {
  door = arch(0.0, foot - 30.0)
  match tower {
    :lighthouse => "M-6 34h12v11h-12Z{arch(0.0, 68.0)}{door}"
    :windmill => "{arch(0.0, 78.0)}{door}"
    :steeple => "M-6 78a6 6 0 1 0 0 -0.1Z{door}{arch(21.0, foot - 30.0)}{arch(33.0, foot - 30.0)}"
    :castle => "{arch(-7.0, 74.0)}{arch(7.0, 74.0)}{door}"
    :mast => "M-3 25a3 3 0 1 0 0 -0.1ZM26 {foot - 21.0}h9v6h-9Z"
  }
}

fn arch(x: F64, y: F64) -> Text { "M{x - 3.0} {y}a3 3 0 0 1 6 0v8h-6Z" }

// The pen has been moved and scaled to suit the paths.
pub fn draw_tower(pen: Pen, tower: Tower, foot: F64, is_lit: Bool, seconds: F64) {
  if is_lit { paint.glow(pen, vec2(0.0, foot * 0.6), 110.0, gold, 0.4) }

  if is_lit and tower == :lighthouse { draw_beam(pen, seconds) }
  pen.begin_path()
  paint.trace_line(pen, [vec2(0.0, 0.0), vec2(0.0, 30.0)])
  paint.stroke(pen, "#aeb2dc", 2.0)

  pen.fill_style = silhouette
  pen.fill(Path2D(outline(tower, foot)))
  if tower == :mast { draw_lattice(pen, foot) }
  pen.fill_style = if is_lit { "rgb({gold})" } else { "#262a52" }
  pen.fill(Path2D(windows(tower, foot)))
  if tower == :windmill {
    draw_sails(pen, 0.7 + (if is_lit { seconds * 0.8 } else { 0.0 }))
  }
}

fn draw_beam(pen: Pen, seconds: F64) {
  length = 260.0 * (seconds * 0.6 + 2.6).cos()
  beam = pen.create_linear_gradient(0, 0, length, 0)
  beam.add_color_stop(0, "rgb({gold} / 0.55)")
  beam.add_color_stop(1, "rgb({gold} / 0)")
  pen.fill_style = beam
  pen.fill(Path2D("M0 36L{length} 14V66L0 44Z"))
}

fn draw_sails(pen: Pen, angle: F64) {
  pen.save()
  pen.translate(0, 54)
  pen.rotate(angle)
  pen.stroke_style = silhouette
  pen.line_width = 2
  for _ in 0..4 {
    pen.stroke(Path2D("M0 0H44V11H12V0M20 0v11M28 0v11M36 0v11M12 5.5H44"))
    pen.rotate((90.0).to_radians())
  }

  pen.restore()
}

fn draw_lattice(pen: Pen, foot: F64) {
  bays = 7
  pen.begin_path()
  for side in [-1.0, 1.0] {
    leg = List.filled_by(
      bays + 1,
      i => vec2(3.0 * side, 30.0).mix(vec2(19.0 * side, foot), F64(i) / F64(bays)),
    )
    paint.trace_line(pen, leg)
    for i in 0..bays {
      paint.trace_line(pen, [leg[i], vec2(-leg[i + 1].x, leg[i + 1].y)])
    }
  }

  paint.stroke(pen, silhouette, 2.4)
}
