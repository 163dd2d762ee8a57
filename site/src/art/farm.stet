// The farmyard where the dance is held.
import browser
import ../rules/point { Point, at }
import ./ink { Pen, box, line, mix, scatter, shape }
import ./motion { pulse }

const floor_half_width = 290.0
const bunting_colors: List<Literal> = ["#d2352f", "#fff4dc", "#2f5f9e"]

pub fn draw(pen: Pen, extent: Point, dusk: F64, time: Int) {
  box(pen, at(-extent.x, -2.0), 2.0 * extent.x, 30.0, mix(0x4f6b45, 0x27483f, dusk))
  ink.placed(pen, at(-450.0, 22.0), size: 0.8, () => draw_storehouse(pen))
  for x in [430.0, 690.0, -720.0] {
    ink.placed(pen, at(x, 22.0), size: 0.75, () => draw_birch(pen, dusk, time))
  }

  draw_garland(pen, at(-400.0, 232.0), at(-floor_half_width, 236.0), time)
  draw_garland(pen, at(floor_half_width, 236.0), at(430.0, 200.0), time)
  draw_floor(pen)
  for x in [-floor_half_width, floor_half_width] { draw_lamp_post(pen, x, dusk, time) }
}

// A stabbur stands on stones, and is wider upstairs than down. Its roof is turf.
fn draw_storehouse(pen: Pen) {
  for x in [-72.0, 52.0] { box(pen, at(x, 0.0), 20.0, 26.0, "#6d6577") }
  box(pen, at(-82.0, 24.0), 164.0, 108.0, "#57302a")
  shape(pen, "M-108 130 H108 V226 L0 298 L-108 226 Z", "#743c2d")
  for log in 0..7 {
    box(pen, at(-82.0, 36.0 + 14.0 * F64(log)), 164.0, 2.0, "#3e2226")
  }

  for board in -5..=5 {
    x = 18.0 * F64(board)
    box(pen, at(x - 1.0, 138.0), 2.0, 158.0 - 0.67 * x.abs(), "#57302a")
  }

  box(pen, at(-114.0, 126.0), 228.0, 13.0, "#9a5636")
  shape(pen, "M-22 24 V88 Q0 116 22 88 V24 Z", "#2c1b24")
  ink.rose(pen, at(0.0, 74.0), 12.0, "#c98a4a")
  for x in [-42.0, 0.0, 42.0] {
    ink.placed(pen, at(x, 168.0), () => shape(pen, "M-12 0 V26 Q0 46 12 26 V0 Z", "#ffcf7a"))
  }

  line(pen, [at(-134.0, 220.0), at(0.0, 310.0), at(134.0, 220.0)], 20.0, "#5d7a45")
  line(pen, [at(-132.0, 211.0), at(20.0, 314.0)], 8.0, "#9a5636")
  line(pen, [at(132.0, 211.0), at(-20.0, 314.0)], 8.0, "#9a5636")
}

fn draw_birch(pen: Pen, dusk: F64, time: Int) {
  shape(pen, "M-9 0 Q-2 150 -4 330 H2 Q8 150 10 0 Z", "#e9dcd2")
  line(pen, [at(2.0, 190.0), at(30.0, 240.0), at(52.0, 300.0)], 4.5, "#e9dcd2")
  for mark in 0..9 {
    box(pen, at(-4.0 + 6.0 * scatter(mark), 18.0 + 24.0 * F64(mark)), 7.0, 2.5, "#4a3c48")
  }

  greens = [
    mix(0x55743f, 0x24503f, dusk),
    mix(0x74904a, 0x316549, dusk),
    mix(0x9aa955, 0x437a55, dusk),
  ]
  for clump in 0..21 {
    sway = 2.5 * (F64(time) / 900.0 + F64(clump)).sin()
    center =
      at(8.0 + sway, 305.0) + at(0.0, 25.0 + 52.0 * scatter(clump)).turned(137.5 * F64(clump))
    ink.oval(pen, center, 27.0 - 0.5 * F64(clump), 38.0 - 0.7 * F64(clump), greens[clump / 7])
  }
}

fn draw_garland(pen: Pen, from: Point, to: Point, time: Int) {
  knots = List.filled_by(7, knot => {
    share = F64(knot) / 6.0
    from.toward(to, share) - at(0.0, 70.0 * share * (1.0 - share))
  })

  line(pen, knots, 1.2, ink.black)
  for flag in 0..6 {
    tip = knots[flag].toward(knots[flag + 1], 0.5)
      + at(3.0 * (F64(time) / 300.0 + F64(flag)).sin(), -22.0)
    ink.polygon(pen, [knots[flag], knots[flag + 1], tip], bunting_colors[flag % 3])
  }
}

fn draw_floor(pen: Pen) {
  (front, back) = (floor_half_width + 30.0, floor_half_width + 4.0)
  ink.polygon(pen, [at(-front, -9.0), at(-back, 15.0), at(back, 15.0), at(front, -9.0)], ink.wood)
  for seam in -9..=9 {
    share = F64(seam) / 10.0
    line(pen, [at(share * front, -9.0), at(share * back, 15.0)], 0.8, "#9c663c")
  }
}

// The lanterns flare on every beat.
fn draw_lamp_post(pen: Pen, x: F64, dusk: F64, time: Int) {
  line(pen, [at(x, 12.0), at(x, 244.0)], 6.0, ink.dark_wood)
  ink.glow(pen, at(x, 258.0), 62.0 + 26.0 * pulse(time) + 30.0 * dusk, "255 200 110", 0.7)
  ink.placed(pen, at(x, 244.0), () => {
    shape(pen, "M-8 2 L-11 26 H11 L8 2 Z", "#ffe9a8")
    shape(pen, "M-10 -1 V3 H10 V-1 Z M-14 25 L0 37 L14 25 Z", ink.black)
  })
}
