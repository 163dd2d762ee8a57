// Fits the dance to the canvas. The view pulls back as the hat goes up.
import browser
import ../rules/point { Point, at }
import ./ink { Pen }

// Below the floor, this many pixels are kept for the beat and the coach.
pub const apron_height = 132.0

// At least this many centimeters are in view from side to side, and above the hat.
const least_width = 520.0
const headroom = 75.0

// In a narrow window, the scoreboard takes up to this many pixels of each top corner.
const scoreboard_size = at(156.0, 92.0)

// How far the dial and a kicked hat go to the side of the dancer and above the end of the pole, and
// the same for the girl, whose head is below it.
const leap_reach = at(145.0, 102.0)
const girl_reach = at(232.0, -93.0)

pub data Screen { width: F64, height: F64, pixel_ratio: F64 }

// The scale is in pixels to the centimeter.
pub data Camera { screen: Screen, scale: F64 }

pub fn Camera.new(screen: Screen, hat_height: F64) -> Camera {
  tallest = (screen.height - apron_height) / (hat_height + headroom)
  clear =
    min(clear_scale(screen, hat_height, leap_reach), clear_scale(screen, hat_height, girl_reach))
  Camera { screen, scale: min(min(tallest, screen.width / least_width), clear) }
}

// The largest scale at which something fits between the halves of the scoreboard, or else below it.
fn clear_scale(screen: Screen, hat_height: F64, reach: Point) -> F64 {
  between = (screen.width / 2.0 - scoreboard_size.x) / reach.x
  below = (screen.height - apron_height - scoreboard_size.y) / (hat_height + reach.y)
  max(between, below)
}

// What's far away keeps its size as the view pulls back.
pub fn Camera.for_distance(screen: Screen) -> Camera {
  Camera { screen, scale: min((screen.height - apron_height) / 400.0, screen.width / 380.0) }
}

// The pixel that's under the dancer's feet.
pub fn Camera.origin(self) -> Point { at(@screen.width / 2.0, @screen.height - apron_height) }

// How many centimeters are in view to each side of the dancer, and above the floor.
pub fn Camera.extent(self) -> Point { @origin() / @scale }

// From here on, the pen draws in centimeters from the dancer's feet, with y going up.
pub fn Camera.use_centimeters(self, pen: Pen) { @use_scale(pen, @scale) }

// The same, but in pixels, for things that don't shrink with the view.
pub fn Camera.use_pixels(self, pen: Pen) { @use_scale(pen, 1.0) }

fn Camera.use_scale(self, pen: Pen, scale: F64) {
  (ratio, origin) = (@screen.pixel_ratio, @origin())
  pen.set_transform(scale * ratio, 0, 0, -scale * ratio, origin.x * ratio, origin.y * ratio)
}

expect Camera(Screen { width: 1200.0, height: 902.0, pixel_ratio: 1.0 }, 310.0).scale == 2.0
expect Camera(Screen { width: 260.0, height: 902.0, pixel_ratio: 2.0 }, 310.0).scale == 0.5
