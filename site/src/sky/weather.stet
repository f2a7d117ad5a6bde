// The night sky, its drifting clouds and the rain.
import browser
import random
import vectors { vec2 }
import extra/perlin
import ./layout { Layout }
import ./paint { Pen }

// A cloud bank is a small picture that repeats sideways, and is stretched to fit.
const bank_width = 768
const bank_height = 192

// `depth` is the share of the sky that a bank covers, and `speed` is in pixels a second.
pub type CloudBank { picture: OffscreenCanvas, depth: F64, speed: F64 }

// The banks, from the farthest to the nearest.
pub fn gather_clouds() -> List<CloudBank> {
  [
    CloudBank { picture: paint_bank(3, 1.0), depth: 0.56, speed: 3.0 },
    CloudBank { picture: paint_bank(8, 0.8), depth: 0.42, speed: 6.0 },
    CloudBank { picture: paint_bank(5, 0.58), depth: 0.27, speed: 10.0 },
  ]
}

fn paint_bank(seed: u64, brightness: F64) -> OffscreenCanvas {
  picture = OffscreenCanvas(bank_width, bank_height)
  pen = picture.get_context("2d") else return picture
  pen.put_image_data(ImageData(bank_pixels(seed, brightness), bank_width), 0, 0)
  picture
}

fn bank_pixels(seed: u64, brightness: F64) -> List<u8> {
  noise = perlin.Noise { grid_spacing: F64(bank_width) / 8.0, seed, kind: :tiled(8), octaves: 5 }
  var pixels = List<u8>()
  for row in 0..bank_height {
    for column in 0..bank_width {
      billow = noise.sample(F64(column), F64(row) * 1.6)
      thickness = 0.58 - F64(row) / F64(bank_height) + 0.6 * billow

      // Light gets through where a cloud is thin, which gives it a bright edge.
      light = brightness * (0.7 - 0.7 * billow + 0.45 * (-7.0 * max(thickness, 0.0)).exp())
      for level in [52.0 * light, 54.0 * light, 92.0 * light, 1900.0 * thickness] {
        pixels.push(u8(level.to_int_clamped(0, 255)))
      }
    }
  }

  pixels
}

pub fn draw_sky(pen: Pen, layout: Layout) {
  night = pen.create_linear_gradient(0, 0, 0, layout.height)
  night.add_color_stop(0.2, "#0c0e24")
  night.add_color_stop(0.55, "#1a1e44")
  night.add_color_stop(0.78, "#3a3868")
  night.add_color_stop(0.92, "#7a5578")
  pen.fill_style = night
  pen.fill_rect(0, 0, layout.width, layout.height)
}

pub fn draw_clouds(pen: Pen, layout: Layout, banks: [CloudBank], seconds: F64) {
  for bank in banks {
    height = layout.height * bank.depth
    width = (height * F64(bank_width) / F64(bank_height)).ceil()
    pattern = pen.create_pattern(bank.picture, "repeat") else continue
    drift = (seconds * bank.speed).floor_mod(width)

    // The path is laid down first, so that only the pattern is moved and stretched.
    pen.begin_path()
    pen.rect(0, 0, layout.width, height * 0.95)
    pen.save()
    pen.translate(drift, -height * 0.02)
    pen.scale(width / F64(bank_width), height / F64(bank_height))
    pen.fill_style = pattern
    pen.fill()
    pen.restore()
  }
}

// Lights the clouds from within, around the place where the bolt leaves them.
pub fn light_clouds(pen: Pen, layout: Layout, strength: F64) {
  pen.global_composite_operation = :color_dodge
  paint.glow(pen, layout.origin(), layout.height * 0.4, "190 182 200", strength)
  pen.global_composite_operation = :source_over
}

pub fn draw_rain(pen: Pen, layout: Layout, seconds: F64) {
  // The same seed gives the same drops in every frame, so there's nothing to remember.
  var dice = random.new(1)
  pen.begin_path()
  for _ in 0..(layout.width / 7.0).to_int_clamped(0, 240) {
    nearness = 0.5 + dice.float()
    y = (dice.float() + seconds * 0.4 * nearness).floor_mod(1.0) * layout.height
    x = (dice.float() * layout.width + y * 0.14).floor_mod(layout.width)
    paint.trace_line(pen, [vec2(x, y), vec2(x, y) + vec2(0.14, 1.0) * (14.0 * nearness)])
  }

  paint.stroke(pen, "rgb(170 185 255 / 0.13)", 1.0)
}
