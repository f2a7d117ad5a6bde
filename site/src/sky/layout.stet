// Where the rules' columns and rows fall on a canvas of some size, in CSS pixels.
import vectors { Vec2, vec2 }
import ../rules/path { Spot }
import ../rules/words

pub type Point = Vec2<F64>

// How many columns show on each side of the middle, unless the bolt strays farther.
pub const usual_reach = 11.0

// These are shares of the height: where the bolt leaves the cloud, and how far it can fall.
const top = 0.17
const fall = 0.6

pub data Layout { width: F64, height: F64, reach: F64 = usual_reach }

pub fn Layout.row_height(self) -> F64 { @height * fall / F64(words.longest) }

// A wide window gets more sky at its sides, since a bolt that's stretched doesn't seem to fall.
pub fn Layout.column_width(self) -> F64 { min(@width / (2.0 * @reach), @row_height() * 0.6) }

// What to multiply the size of a tower or the width of a line by. It's about 1 on a laptop.
pub fn Layout.scale(self) -> F64 { min(@column_width() / 38.0, @row_height() / 76.0) }

pub fn Layout.point(self, spot: Spot) -> Point {
  vec2(
    @width / 2.0 + F64(spot.column) * @column_width(),
    @height * top + F64(spot.row) * @row_height(),
  )
}

pub fn Layout.origin(self) -> Point { @point(Spot { column: 0, row: 0 }) }

pub fn Layout.badge_radius(self) -> F64 { max(12.0 * @scale(), 8.0) }

// It leaves room for a badge in the next column.
pub fn Layout.balloon_radius(self) -> F64 { max(20.0 * @scale(), 8.0) }
