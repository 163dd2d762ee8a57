// The visible beat: a band of roses that slides under the dancer's feet. It's drawn in pixels.
import browser
import ../rules/beat
import ../rules/dance { Dance }
import ../rules/flight { leap_time }
import ../rules/point { Point, at }
import ../rules/pose { ease }
import ./ink { Pen }
import ./motion { pulse }

const middle = -44.0
const half_height = 25.0

pub fn draw(pen: Pen, dance: Dance, half_width: F64) {
  // This is in pixels to the millisecond. Even on a phone, a whole leap fits ahead of the ring.
  speed = min(0.24, (half_width - 16.0) / F64(leap_time))
  draw_cloth(pen, half_width)
  draw_roses(pen, dance.tune_time(), speed, half_width)
  draw_ring(pen, dance)
  if dance.next_landing() is some(landing) {
    draw_landing_mark(pen, F64(landing - dance.time) * speed, beat.timing(landing) == :on_beat)
  }
}

fn draw_cloth(pen: Pen, half_width: F64) {
  ink.box(
    pen,
    at(-half_width, middle - half_height),
    2.0 * half_width,
    2.0 * half_height,
    "#7d1f27",
  )
  for edge in [middle - half_height, middle + half_height - 2.0] {
    ink.box(pen, at(-half_width, edge), 2.0 * half_width, 2.0, "#e0a04a")
  }
}

// Each rose is a beat, and the patch behind it is as wide as the time in which a landing counts.
fn draw_roses(pen: Pen, time: Int, speed: F64, half_width: F64) {
  each_side = (half_width / speed).to_int_clamped(0, 60_000) / beat.length + 1
  leeway = F64(beat.leeway) * speed
  for count in -each_side..=each_side + 1 {
    x = F64(count * beat.length - time % beat.length) * speed
    ink.faded(pen, if x < -leeway { 0.35 } else { 1.0 }, () => {
      ink.box(
        pen,
        at(x - leeway, middle - half_height + 2.0),
        2.0 * leeway,
        2.0 * half_height - 4.0,
        "#a92c2f",
      )
      ink.rose(pen, at(x, middle), min(15.0, leeway + 2.0), ink.cream)
    })
  }
}

// The ring throbs with the beat, and is filled while the button is down.
fn draw_ring(pen: Pen, dance: Dance) {
  (center, radius) = (at(0.0, middle), 22.0 + 6.0 * pulse(dance.tune_time()))
  if dance.is_held { ink.disc(pen, center, radius, "rgb(255 200 87 / 0.55)") }
  ink.arc(pen, center, radius, (0.0, 360.0), 4.0, ink.gold)

  landing = dance.last_landing else return
  spread = ease(dance.time - landing, 380)
  ink.faded(pen, if beat.timing(landing) == :on_beat { 1.0 - spread } else { 0.0 }, () => {
    ink.arc(pen, center, 26.0 + 26.0 * spread, (0.0, 360.0), 5.0, ink.green)
  })
}

fn draw_landing_mark(pen: Pen, x: F64, is_on_beat: Bool) {
  color = if is_on_beat { ink.green } else { ink.cream }
  ink.placed(pen, at(x, middle), () => {
    ink.shape(pen, "M0 15 L-10 32 H10 Z", color)
    ink.box(pen, at(-1.5, -half_height), 3.0, 2.0 * half_height, color)
  })
}
