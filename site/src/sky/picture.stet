// One frame of the picture, from back to front.
import browser
import ../rules/game { Game }
import ../rules/rods { Rod, rods_of }
import ./balloon
import ./flash
import ./guides
import ./land
import ./layout { Layout }
import ./letters
import ./lightning
import ./motion { Motion }
import ./next_letters
import ./paint { Pen }
import ./weather { CloudBank }

pub data Picture {
  layout: Layout,
  game: read Game,
  typed: Str,
  open_rods: [Rod],
  motion: read Motion,
  clouds: [CloudBank],
  seconds: F64,
}

pub fn Picture.draw(self, pen: Pen) {
  rods = rods_of(@game)
  @draw_weather(pen)
  land.draw_land(pen, @layout, rods, @seconds)
  match @motion.flash_age {
    none => @draw_play(pen, rods)
    some(age) => @draw_flash(pen, rods, age)
  }
}

fn Picture.draw_weather(self, pen: Pen) {
  weather.draw_sky(pen, @layout)
  weather.draw_rain(pen, @layout, @seconds)
  weather.draw_clouds(pen, @layout, @clouds, @seconds)
  weather.light_clouds(pen, @layout, 0.6 + 0.1 * (@seconds * 0.9).sin())
  if @motion.flash_age is some(age) { flash.light_sky(pen, @layout, age) }
}

fn Picture.draw_play(self, pen: Pen, rods: [Rod]) {
  guides.draw_grid(pen, @layout)
  for rod in rods {
    if rod.word is some(word) {
      flash.draw_sparks(pen, @layout, rod.spot, @motion.word_ages[word], 14)
    } else {
      guides.draw_tip(pen, @layout, rod, @open_rods.has(rod), @seconds)
    }
  }

  offered = next_letters.offered(@layout, @game.bolt, @game.storm.balloons, @typed)
  guides.draw_ways_ahead(pen, @layout, offered, @seconds)
  @draw_balloons(pen, 0.0)
  lightning.draw_bolt(pen, @layout, @game.bolt, @motion)
  letters.draw_next_letters(pen, @layout, offered)
  letters.draw_letters(pen, @layout, @motion, rods, @game.storm.balloons, @typed)
}

fn Picture.draw_flash(self, pen: Pen, rods: [Rod], age: F64) {
  @draw_balloons(pen, flash.glare(age))
  lightning.draw_bolt(pen, @layout, @game.bolt, @motion)
  flash.draw_strike(pen, @layout, @game.bolt, age)
  for rod in rods {
    flash.draw_sparks(pen, @layout, rod.spot, age - flash.hush_seconds, 40)
  }

  pen.global_alpha = flash.letter_opacity(age)
  letters.draw_letters(pen, @layout, @motion, rods, @game.storm.balloons, @typed)
  pen.global_alpha = 1
}

// They go behind the bolt, so that a branch that only passes by doesn't seem to end on one.
fn Picture.draw_balloons(self, pen: Pen, glare: F64) {
  for spot in @game.storm.balloons { balloon.draw(pen, @layout, spot, @seconds, glare) }
}
