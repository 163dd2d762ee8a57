// The girl who holds the pole.
import browser
import ../rules/body { Body }
import ../rules/contest { hat_height_in }
import ../rules/point { Point, at }
import ../rules/pose { Pose, limb }
import ./person
import ./ink { Pen, box, line, shape }
import ./motion { hands_on_hips }

const holding = Body.on_floor(Pose {
  ..hands_on_hips,
  nod: -18.0,
  near_arm: limb(12.0, 92.0),
  far_arm: limb(75.0, 125.0),
})

// She stands on a chair, and each round something more is pushed in under it.
pub fn draw(pen: Pen, tip: Point) {
  (x, size) = (196.0, 0.88)
  stack_height = tip.y - F64(hat_height_in(0))
  ink.placed(pen, at(x, 5.0), () => draw_stack(pen, stack_height))

  feet = at(x, stack_height + 51.0)
  hand = feet + at(-holding.arms[0].hand.x, holding.arms[0].hand.y) * size
  pole = [tip, tip.toward(hand, 1.3)]
  line(pen, pole, 5.0, ink.dark_wood)
  line(pen, pole, 2.4, "#ecc98f")
  ink.placed(pen, feet, size: size, () => {
    pen.scale(-1, 1)
    person.draw(pen, holding, person.bunad)
  })
}

const layer_height = 30.0
const chest_colors: List<Literal> = ["#2f5f9e", "#a92c2f", "#2f6b55", "#c98a2e"]

fn draw_stack(pen: Pen, height: F64) {
  for layer in 0..(height / layer_height).ceil().to_int_clamped(0, 20) {
    top = height - layer_height * F64(layer)
    draw_chest(pen, layer, max(top - layer_height, 0.0), top)
  }

  ink.placed(pen, at(0.0, height), () => {
    shape(
      pen,
      "M-24 0 H-18 V14 H20 V0 H26 V104 H20 V46 H-24 Z M-18 19 V39 H20 V19 Z",
      ink.dark_wood,
    )
  })
}

fn draw_chest(pen: Pen, layer: Int, bottom: F64, top: F64) {
  (half_width, x) = (34.0 + 3.5 * F64(layer), 8.0 * (ink.scatter(layer + 2) - 0.5))
  box(pen, at(x - half_width, bottom), 2.0 * half_width, top - bottom, chest_colors[layer % 4])
  box(pen, at(x - half_width - 1.5, top - 3.0), 2.0 * half_width + 3.0, 3.0, ink.black)
  for side in [-1.0, 0.0, 1.0] {
    radius = (top - bottom) * (0.3 - 0.12 * side.abs())
    ink.rose(pen, at(x + 0.6 * side * half_width, (bottom + top) / 2.0 - 1.5), radius, ink.cream)
  }
}
