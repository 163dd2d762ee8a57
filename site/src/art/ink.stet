// The colors of the page, and short ways to draw in them.
import browser
import math { tau }
import ../rules/point { Point }

pub type Pen = CanvasRenderingContext2D

pub const night = "#1b1730"
pub const black = "#211c2b"
pub const cream = "#fff4dc"
pub const gold = "#ffc857"
pub const red = "#d2352f"
pub const blue = "#2f5f9e"
pub const green = "#6fe0a0"
pub const skin = "#f4c29c"
pub const wood = "#c58a52"
pub const dark_wood = "#5a3526"

pub fn disc(pen: Pen, center: Point, radius: F64, color: Str) {
  oval(pen, center, radius, radius, color)
}

pub fn oval(pen: Pen, center: Point, radius_x: F64, radius_y: F64, color: Str) {
  pen.fill_style = color
  pen.begin_path()
  pen.ellipse(center.x, center.y, radius_x, radius_y, 0, 0, tau)
  pen.fill()
}

pub fn box(pen: Pen, corner: Point, width: F64, height: F64, color: Str) {
  pen.fill_style = color
  pen.fill_rect(corner.x, corner.y, width, height)
}

pub fn line(pen: Pen, points: [Point], width: F64, color: Str) {
  trace_points(pen, points)
  pen.line_cap = :round
  pen.line_join = :round
  pen.line_width = width
  pen.stroke_style = color
  pen.stroke()
}

pub fn polygon(pen: Pen, points: [Point], color: Str) {
  trace_points(pen, points)
  pen.fill_style = color
  pen.fill()
}

fn trace_points(pen: Pen, points: [Point]) {
  pen.begin_path()
  for point in points { pen.line_to(point.x, point.y) }
}

// Fills an outline that's written as the path of an SVG would be.
pub fn shape(pen: Pen, outline: Str, color: Str) {
  pen.fill_style = color
  pen.fill(Path2D(outline), :nonzero)
}

// Draws with the origin moved, and turned in the direction of a forward somersault.
pub fn placed(pen: Pen, origin: Point, draw: fn(), turn: F64 = 0.0, size: F64 = 1.0) {
  pen.save()
  pen.translate(origin.x, origin.y)
  pen.rotate(-turn.to_radians())
  pen.scale(size, size)
  draw()
  pen.restore()
}

pub fn faded(pen: Pen, opacity: F64, draw: fn()) {
  if opacity <= 0.0 { return }
  pen.save()
  pen.global_alpha = pen.global_alpha * min(opacity, 1.0)
  draw()
  pen.restore()
}
