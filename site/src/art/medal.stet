// A medal on its ribbon, in the colors of the flag, with a rose struck on it.
import browser
import ../rules/marks { Medal }
import ../rules/point { Point, at }
import ./ink { Pen }

// The whole of it, with its rays, fits in a square of this side.
pub const size = 240.0

// The colors of the metal's shadow, face and shine.
table metal(medal: Medal) -> (Str, Str, Str) {
  :bronze => ("#7d4420", "#cd8147", "#f6c497")
  :silver => ("#69748a", "#c3ccdb", "#ffffff")
  :gold   => ("#a86a0c", "#ffc857", "#fff3bd")
}

// The pen's origin is the top left corner of the square, and its y goes down.
pub fn paint(pen: Pen, medal: Medal) {
  (shadow, face, shine) = metal(medal)
  pen.save()
  pen.transform(1, 0, 0, -1, size / 2.0, 144.0)
  ink.glow(pen, Point {}, 96.0, "255 232 180", 0.9)
  for ray in 0..16 {
    outline = if ray % 2 == 0 { "M-7 60 L0 95 L7 60 Z" } else { "M-6 60 L0 83 L6 60 Z" }
    ink.placed(pen, Point {}, turn: 22.5 * F64(ray), () => ink.shape(pen, outline, shine))
  }

  for side in [-1.0, 1.0] { draw_ribbon(pen, side) }
  for bead in 0..24 {
    ink.disc(pen, at(0.0, 62.0).turned(15.0 * F64(bead)), 9.0, face)
  }

  ink.disc(pen, Point {}, 61.0, shadow)
  ink.disc(pen, Point {}, 56.0, face)
  ink.arc(pen, Point {}, 51.0, (-85.0, 5.0), 4.0, shine)
  ink.rose(pen, at(2.0, -2.5), 38.0, shadow)
  ink.rose(pen, Point {}, 38.0, shine)
  pen.restore()
}

fn draw_ribbon(pen: Pen, side: F64) {
  for (half_width, color) in [(24.0, ink.red), (11.0, ink.white), (6.0, ink.blue)] {
    (top, bottom) = (at(48.0 * side, 144.0), at(0.0, 40.0))
    across = at(half_width, 0.0)
    ink.polygon(pen, [top - across, top + across, bottom + across, bottom - across], color)
  }
}
