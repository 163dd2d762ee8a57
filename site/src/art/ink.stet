// The colors of the page, and short ways to draw in them.
import browser
import math { tau }
import ../rules/point { Point }

pub type Pen = CanvasRenderingContext2D

pub const night = "#1b1730"
pub const black = "#211c2b"
pub const white = "#ffffff"
pub const cream = "#fff4dc"
pub const gold = "#ffc857"
pub const red = "#d2352f"
pub const blue = "#2f5f9e"
pub const green = "#6fe0a0"
pub const skin = "#f4c29c"
pub const wood = "#c58a52"
pub const dark_wood = "#5a3526"

pub fn disc(pen: Pen, center: Point, radius: F64, color: Str) {
  oval(pen, center, radius, radius, color)
}

pub fn oval(pen: Pen, center: Point, radius_x: F64, radius_y: F64, color: Str) {
  pen.fill_style = color
  pen.begin_path()
  pen.ellipse(center.x, center.y, radius_x, radius_y, 0, 0, tau)
  pen.fill()
}

pub fn box(pen: Pen, corner: Point, width: F64, height: F64, color: Str) {
  pen.fill_style = color
  pen.fill_rect(corner.x, corner.y, width, height)
}

pub fn line(pen: Pen, points: [Point], width: F64, color: Str) {
  trace_points(pen, points)
  pen.line_cap = :round
  pen.line_join = :round
  pen.line_width = width
  pen.stroke_style = color
  pen.stroke()
}

pub fn polygon(pen: Pen, points: [Point], color: Str) {
  trace_points(pen, points)
  pen.fill_style = color
  pen.fill()
}

fn trace_points(pen: Pen, points: [Point]) {
  pen.begin_path()
  for point in points { pen.line_to(point.x, point.y) }
}

// Fills an outline that's written as the path of an SVG would be.
pub fn shape(pen: Pen, outline: Str, color: Str) {
  pen.fill_style = color
  pen.fill(Path2D(outline), :nonzero)
}

// Draws with the origin moved, and turned in the direction of a forward somersault.
pub fn placed(pen: Pen, origin: Point, draw: fn(), turn: F64 = 0.0, size: F64 = 1.0) {
  pen.save()
  pen.translate(origin.x, origin.y)
  pen.rotate(-turn.to_radians())
  pen.scale(size, size)
  draw()
  pen.restore()
}

pub fn faded(pen: Pen, opacity: F64, draw: fn()) {
  if opacity <= 0.0 { return }
  pen.save()
  pen.global_alpha = pen.global_alpha * min(opacity, 1.0)
  draw()
  pen.restore()
}

// Part of a circle, which ends just at its angles. They're in degrees, clockwise from its top.
pub fn arc(pen: Pen, center: Point, radius: F64, angles: (F64, F64), width: F64, color: Str) {
  (from, to) = ((90.0 - angles.0).to_radians(), (90.0 - angles.1).to_radians())
  pen.begin_path()
  pen.arc(center.x, center.y, radius, from, to, counterclockwise: true)
  pen.line_cap = :butt
  pen.line_width = width
  pen.stroke_style = color
  pen.stroke()
}

// The eight-petaled rose of Norwegian knitting.
pub fn rose(pen: Pen, center: Point, radius: F64, color: Str) {
  placed(pen, center, size: radius / 10.0, () => {
    for _ in 0..4 {
      shape(pen, "M.5 1.3 V6 L4.3 10 V5.1 Z M-.5 1.3 V6 L-4.3 10 V5.1 Z", color)
      pen.rotate(tau / 4.0)
    }
  })
}

pub fn write(pen: Pen, words: Str, center: Point, size: F64, color: Str) {
  pen.save()
  pen.translate(center.x, center.y)
  pen.scale(1, -1)
  pen.font = "italic bold {size}px Palatino, Georgia, 'Liberation Serif', serif"
  pen.text_align = :center
  pen.text_baseline = :middle
  pen.line_join = :round
  pen.line_width = size / 5.0
  pen.stroke_style = night
  pen.stroke_text(words, 0, 0)
  pen.fill_style = color
  pen.fill_text(words, 0, 0)
  pen.restore()
}

// A soft light. The color is its red, green and blue, as in "255 200 87".
pub fn glow(pen: Pen, center: Point, radius: F64, color: Str, strength: F64) {
  light = pen.create_radial_gradient(center.x, center.y, 0, center.x, center.y, radius)
  light.add_color_stop(0, "rgb({color} / {strength.to_fixed(3)})")
  light.add_color_stop(0.45, "rgb({color} / {(0.35 * strength).to_fixed(3)})")
  light.add_color_stop(1, "rgb({color} / 0)")
  pen.fill_style = light
  pen.fill_rect(center.x - radius, center.y - radius, 2.0 * radius, 2.0 * radius)
}

// Mixes two colors that are written as 0xrrggbb.
pub fn mix(from: u32, to: u32, share: F64) -> Text {
  channels = [16, 8, 0].map(shift => {
    (start, end) = (F64((from >> shift) & 255), F64((to >> shift) & 255))
    (start + (end - start) * share).to_fixed(0)
  })

  "rgb({channels.join(" ")})"
}

expect mix(0x002040, 0xff2000, 0.25) == "rgb(64 32 48)"

// A number from 0 to 1 that looks random, and is the same in every frame.
pub fn scatter(seed: Int) -> F64 { ((F64(seed) * 12.9898).sin() * 43758.5453).floor_mod(1.0) }
