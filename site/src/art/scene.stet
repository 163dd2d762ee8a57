// Paints one frame. It depends on nothing but the dance, so a paused dance is a still picture.
import browser
import ../rules/dance { Dance }
import ../rules/green { Stretch }
import ../rules/point { at }
import ./beat_band
import ./camera { Camera, Screen, apron_height }
import ./effects
import ./farm
import ./person
import ./folk
import ./guides
import ./hat
import ./girl
import ./ink { Pen }
import ./landscape
import ./motion

pub fn paint(pen: Pen, screen: Screen, dance: Dance, dial_green: [Stretch]) {
  pole_height = hat.pole_height(dance)
  dusk = landscape.dusk_at(pole_height)
  (far, near) = (Camera.for_distance(screen), Camera(screen, pole_height))

  far.use_centimeters(pen)
  landscape.draw(pen, far.extent(), dusk, dance.time)
  near.use_pixels(pen)
  ink.box(pen, at(-screen.width / 2.0, -apron_height), screen.width, apron_height, "#33222c")

  near.use_centimeters(pen)
  farm.draw(pen, near.extent(), dusk, dance.tune_time())
  hat.draw_halo(pen, dance)
  folk.draw(pen, dance)
  girl.draw(pen, hat.pole_tip(dance))
  guides.draw(pen, dance, dial_green)
  draw_dancer(pen, dance)

  near.use_pixels(pen)
  beat_band.draw(pen, dance, screen.width / 2.0)
}

fn draw_dancer(pen: Pen, dance: Dance) {
  body = motion.dancer_body(dance)
  effects.draw_behind(pen, dance, body)
  person.draw(pen, body, person.dancer)
  hat.draw(pen, dance, body)
  effects.draw_in_front(pen, dance, body)
}
