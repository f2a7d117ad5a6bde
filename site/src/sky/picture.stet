// One frame of the picture, from back to front.
import ../rules/game { Game }
import ../rules/rods { Rod, rods_of }
import ./guides
import ./land
import ./layout { Layout }
import ./letters
import ./lightning
import ./motion { Motion }
import ./paint { Pen }
import ./targets
import ./weather { CloudBank }

pub data Picture {
  layout: Layout,
  game: read Game,
  typed: Str,
  motion: read Motion,
  clouds: [CloudBank],
  seconds: F64,
}

pub fn Picture.draw(self, pen: Pen) {
  rods = rods_of(@game)
  weather.draw_sky(pen, @layout)
  weather.draw_rain(pen, @layout, @seconds)
  weather.draw_clouds(pen, @layout, @clouds, @seconds)
  weather.light_clouds(pen, @layout, 0.6 + 0.1 * (@seconds * 0.9).sin())
  land.draw_land(pen, @layout, rods, @seconds)
  @draw_guides(pen, rods)
  feelers = targets.feelers(@layout, @game.bolt, @typed)
  guides.draw_feelers(pen, @layout, feelers, @seconds)
  lightning.draw_bolt(pen, @layout, @game.bolt, @motion)
  letters.draw_next_letters(pen, @layout, feelers)
  letters.draw_letters(pen, @layout, @motion, rods, @typed)
}

fn Picture.draw_guides(self, pen: Pen, rods: [Rod]) {
  guides.draw_grid(pen, @layout)
  for rod in rods {
    if rod.word is none {
      guides.draw_tip(pen, @layout, rod, rod.is_open_to(@typed), @seconds)
    }
  }
}
