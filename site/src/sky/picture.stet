// One frame of the picture, from back to front.
import ../rules/game { Game }
import ../rules/rods { rods_of }
import ./land
import ./layout { Layout }
import ./letters
import ./lightning
import ./motion { Motion }
import ./paint { Pen }
import ./weather { CloudBank }

pub data Picture {
  layout: Layout,
  game: read Game,
  leader: Str,
  motion: read Motion,
  clouds: [CloudBank],
  seconds: F64,
}

pub fn Picture.draw(self, pen: Pen) {
  rods = rods_of(@game)
  weather.draw_sky(pen, @layout)
  weather.draw_rain(pen, @layout, @seconds)
  weather.draw_clouds(pen, @layout, @clouds, @seconds)
  weather.light_clouds(pen, @layout, 0.6 + 0.1 * (@seconds * 0.9).sin())
  land.draw_land(pen, @layout, rods, @seconds)
  lightning.draw_bolt(pen, @layout, @game.bolt, @motion)
  letters.draw_letters(pen, @layout, @motion, rods, @leader)
}
