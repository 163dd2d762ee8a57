// Paints one frame. It depends on nothing but the dance, so a paused dance is a still picture.
import browser
import ../rules/dance { Dance }
import ../rules/point { Point, at }
import ./beat_band
import ./camera { Camera, Screen }
import ./figure
import ./guides
import ./hat
import ./ink { Pen }
import ./motion

pub fn paint(pen: Pen, screen: Screen, dance: Dance) {
  camera = Camera(screen, hat.pole_height(dance))
  extent = camera.extent()
  camera.use_centimeters(pen)
  ink.box(pen, at(-extent.x, 0.0), 2.0 * extent.x, extent.y, "#e9a178")
  ink.box(pen, at(-extent.x, 0.0), 2.0 * extent.x, -extent.y, ink.dark_wood)
  ink.line(pen, [at(200.0, 0.0), hat.pole_tip(dance)], 3.5, ink.wood)
  guides.draw(pen, dance)
  hat.draw(pen, dance)
  figure.draw(pen, motion.dancer_body(dance), figure.dancer)
  camera.use_pixels(pen)
  beat_band.draw(pen, dance, screen.width / 2.0)
}
