// The fjord behind the dance. The sun sets as the hat rises, and the northern lights come out.
import browser
import ../rules/contest { hat_height_in, rounds }
import ../rules/point { Point, at }
import ./ink { Pen, mix, scatter, shape }

const waterline = 78.0

// This goes from 0 at the first hat to 1 at the last.
pub fn dusk_at(hat_height: F64) -> F64 {
  (lowest, highest) = (F64(hat_height_in(0)), F64(hat_height_in(rounds - 1)))
  (hat_height - lowest) / (highest - lowest)
}

// `extent` is the corner of what's in view.
pub fn draw(pen: Pen, extent: Point, dusk: F64, time: Int) {
  seconds = F64(time) / 1000.0
  draw_sky(pen, extent, dusk)
  ink.faded(pen, 1.6 * dusk - 0.2, () => draw_stars(pen, extent, seconds))
  ink.faded(pen, 2.0 * dusk - 0.9, () => draw_aurora(pen, extent, seconds))
  ink.faded(pen, 1.0 - 1.3 * dusk, () => draw_clouds(pen, extent, seconds))
  sun = at(-70.0, 165.0 - 190.0 * dusk)
  ink.glow(pen, sun, 230.0, "255 226 160", 0.75 * (1.0 - 0.7 * dusk))
  ink.disc(pen, sun, 27.0, "#fff1c4")
  draw_peaks(pen, extent, dusk)
  draw_water(pen, extent, dusk, seconds)
  draw_shores(pen, extent, dusk)
}

pub fn draw_sky(pen: Pen, extent: Point, dusk: F64) {
  sky = pen.create_linear_gradient(0, waterline, 0, extent.y)
  sky.add_color_stop(0, mix(0xffcf8a, 0x8a7fb5, dusk))
  sky.add_color_stop(0.3, mix(0xf2987e, 0x4a5a9c, dusk))
  sky.add_color_stop(0.65, mix(0xa5689b, 0x263a73, dusk))
  sky.add_color_stop(1, mix(0x45488c, 0x121a42, dusk))
  pen.fill_style = sky
  pen.fill_rect(-extent.x, 0, 2.0 * extent.x, extent.y)
}

fn draw_stars(pen: Pen, extent: Point, seconds: F64) {
  for star in 0..60 {
    place = at((2.0 * scatter(star) - 1.0) * extent.x, (0.4 + 0.6 * scatter(star + 90)) * extent.y)
    size = 1.0 + 0.9 * scatter(star + 200) + 0.4 * (2.0 * seconds + F64(star)).sin()
    ink.box(pen, place, size, size, ink.cream)
  }
}

// Each curtain is a row of upright rays, which are bright at the hem and fade upward.
fn draw_aurora(pen: Pen, extent: Point, seconds: F64) {
  ray = pen.create_linear_gradient(0, 0, 0, 1)
  ray.add_color_stop(0, "rgb(120 255 190 / 0)")
  ray.add_color_stop(0.1, "rgb(120 255 190 / 0.42)")
  ray.add_color_stop(0.5, "rgb(90 210 210 / 0.16)")
  ray.add_color_stop(1, "rgb(170 110 255 / 0)")
  pen.fill_style = ray
  width = extent.x / 45.0
  for step in -46..46 {
    x = F64(step) * width
    hem = 0.6 * extent.y
      + 0.07 * x
      + 30.0 * (x / 130.0 + 0.3 * seconds).sin()
      + 9.0 * (x / 47.0 - 0.5 * seconds).sin()
    pen.save()
    pen.transform(1, 0, 22, 125.0 + 35.0 * (x / 33.0 + 0.8 * seconds).sin(), x, hem)
    pen.fill_rect(0, 0, width, 1)
    pen.restore()
  }
}

fn draw_clouds(pen: Pen, extent: Point, seconds: F64) {
  span = 2.0 * extent.x + 300.0
  for cloud in 0..6 {
    x = (span * F64(cloud) / 6.0 + (2.0 + 2.0 * scatter(cloud + 7)) * seconds).floor_mod(span)
      - span / 2.0
    place = at(x, 215.0 + 140.0 * scatter(cloud + 31))
    ink.placed(pen, place, size: 0.7 + 0.6 * scatter(cloud), () => {
      shape(
        pen,
        "M-95 0 Q-60 12 -35 9 Q-10 24 20 12 Q60 14 100 0 Q0 -6 -95 0 Z",
        "rgb(255 205 180 / 0.4)",
      )
    })
  }
}

// The peaks are lowest in the middle, where the dancer needs the sky behind him.
fn draw_peaks(pen: Pen, extent: Point, dusk: F64) {
  count = (extent.x / 125.0).to_int_clamped(0, 30) + 1
  for rank in reverse 0..=count {
    for side in [-1.0, 1.0] {
      x = side * (62.0 + 125.0 * F64(rank)) + 30.0 * scatter(rank)
      size = min(0.55 + 0.42 * F64(rank), 1.35) + 0.4 * scatter(rank * 5 + side.to_int_clamped())
      ink.placed(pen, at(x, waterline), size: size, () => draw_peak(pen, dusk))
    }
  }
}

fn draw_peak(pen: Pen, dusk: F64) {
  shape(pen, "M-120 0 L-58 52 L-42 56 L0 100 L24 76 L40 72 L125 0 Z", mix(0xb57c9f, 0x4a5590, dusk))
  shape(pen, "M0 100 L24 76 L40 72 L125 0 H22 L-4 38 L8 62 Z", mix(0x94689a, 0x3c4680, dusk))
  shape(pen, "M0 100 L-36 62 L-19 68 L-15 55 L-3 68 L8 62 Z", mix(0xffe6d6, 0xc5d2f0, dusk))
  shape(
    pen,
    "M0 100 L8 62 L17 68 L31 58 L29 68 L46 67 L40 72 L24 76 Z",
    mix(0xe0b4c4, 0x94a3d4, dusk),
  )
}

fn draw_water(pen: Pen, extent: Point, dusk: F64, seconds: F64) {
  water = pen.create_linear_gradient(0, waterline, 0, 0)
  water.add_color_stop(0, mix(0xf7b98f, 0x7480b8, dusk))
  water.add_color_stop(1, mix(0x8b6ba3, 0x3a5590, dusk))
  pen.fill_style = water
  pen.fill_rect(-extent.x, 0, 2.0 * extent.x, waterline)
  for ripple in 0..16 {
    width = 14.0 + 34.0 * scatter(ripple + 3)
    x = -70.0
      + (scatter(ripple) - 0.5) * (70.0 + 22.0 * F64(ripple))
      + 5.0 * (seconds + F64(ripple)).sin()
    ink.box(
      pen,
      at(x - width / 2.0, waterline - 4.0 - 3.2 * F64(ripple)),
      width,
      1.1,
      "rgb(255 240 205 / 0.5)",
    )
  }
}

// The two shores mirror each other, but for their trees.
fn draw_shores(pen: Pen, extent: Point, dusk: F64) {
  (far, near) = (mix(0x64558a, 0x2b3768, dusk), mix(0x3b4266, 0x1c2950, dusk))
  for side in [-1.0, 1.0] {
    pen.save()
    pen.scale(side, 1)
    shape(pen, "M130 70 L205 88 L262 128 L318 139 L395 190 L470 202 L580 246 H4000 V40 H300 Z", far)
    shape(pen, "M215 30 Q330 62 420 92 T700 140 H4000 V0 H215 Z", near)
    for tree in 0..(extent.x / 26.0).to_int_clamped(9, 70) - 9 {
      x = 255.0 + 26.0 * F64(tree) + 14.0 * scatter(tree + 40 * side.to_int_clamped())
      ground = min(34.0 + 0.3 * (x - 255.0), 80.0 + 0.1 * (x - 255.0))
      ink.placed(pen, at(x, ground), size: 0.7 + 0.6 * scatter(tree + 11), () => {
        shape(pen, "M-12 0 L-5 14 H-9 L-3 27 H-6 L0 44 L6 27 H3 L9 14 H5 L12 0 V-30 H-12 Z", near)
      })
    }

    pen.restore()
  }
}
