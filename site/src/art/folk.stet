// The fiddler and the onlookers, who all keep the beat.
import browser
import math { pi }
import ../rules/beat
import ../rules/body { Body }
import ../rules/dance { Dance, is_cheering, recovery_time }
import ../rules/point { Point, at }
import ../rules/pose { Pose, ease, limb }
import ./person { Costume }
import ./ink { Pen, line, shape }
import ./motion { cheer, hands_on_hips, pulse }

const fiddler = Costume { vest: "#2f6b55", cloth: "#2b2540", hair: "#ddd6d2" }

data Onlooker { x: F64, size: F64, costume: Costume }

const onlookers = [
  Onlooker {
    x: -400.0,
    size: 0.8,
    costume: Costume { ..fiddler, vest: "#2f5f9e", hair: "#6b4226" },
  },
  Onlooker {
    x: -345.0,
    size: 0.76,
    costume: Costume { ..person.bunad, cloth: "#211c2b", hair: "#b5552d" },
  },
  Onlooker {
    x: 335.0,
    size: 0.52,
    costume: Costume { ..person.bunad, vest: "#2f6b55", cloth: "#a92c2f" },
  },
  Onlooker {
    x: 385.0,
    size: 0.82,
    costume: Costume { ..fiddler, vest: "#c98a2e", hair: "#3a2a26" },
  },
  Onlooker {
    x: 462.0,
    size: 0.77,
    costume: Costume { ..person.bunad, cloth: "#1f4a3e", hair: "#6b4226" },
  },
  Onlooker { x: 520.0, size: 0.56, costume: Costume { ..person.dancer, vest: "#2f5f9e" } },
]

pub fn draw(pen: Pen, dance: Dance) {
  for onlooker in onlookers { draw_onlooker(pen, onlooker, dance.tune_time(), joy(dance)) }
  ink.placed(pen, at(-195.0, 7.0), size: 0.92, () => draw_fiddler(pen, dance.tune_time()))
}

// This rises to 1 when a hat is won, and stays there for a champion.
fn joy(dance: Dance) -> F64 {
  if not is_cheering(dance.phase) { return 0.0 }
  since = dance.time - (dance.last_landing else dance.time)
  fading = if dance.contest.is_won() { 0.0 } else { ease(since - recovery_time + 400, 400) }
  ease(since, 200) - fading
}

fn draw_onlooker(pen: Pen, onlooker: Onlooker, time: Int, joy: F64) {
  apart = 1.0 - pulse(time)
  clapping = Pose {
    ..hands_on_hips,
    near_arm: limb(22.0, 105.0 + 38.0 * apart),
    far_arm: limb(26.0, 102.0 - 22.0 * apart),
  }

  bounce = joy * 16.0 * (F64(time) / 130.0 + onlooker.x).sin().abs()
  ink.placed(pen, at(onlooker.x, 12.0 + bounce), size: onlooker.size, () => {
    if onlooker.x > 0.0 { pen.scale(-1, 1) }
    person.draw(pen, Body.on_floor(clapping.toward(cheer, joy)), onlooker.costume)
  })
}

// His bow turns on each beat, and his foot comes down on it.
fn draw_fiddler(pen: Pen, time: Int) {
  (stroke, lift) = ((pi * F64(time) / F64(beat.length)).cos(), 1.0 - pulse(time))
  body = Body.on_floor(Pose {
    lean: -2.0 + 3.0 * stroke,
    nod: 12.0,
    near_leg: limb(16.0 + 22.0 * lift, 6.0 - 8.0 * lift),
    far_leg: limb(-4.0, -6.0),
    near_arm: limb(22.0 + 14.0 * stroke, 105.0 + 20.0 * stroke),
    far_arm: limb(66.0, 112.0),
  })

  person.draw(pen, body, fiddler)
  bridge = body.shoulder + at(29.0, 2.0)
  ink.placed(pen, bridge, turn: 8.0, () => {
    shape(
      pen,
      "M-17 0 Q-16 10 -6 7 Q-1 3 3 6 Q13 8 13 0 Q13 -8 3 -6 Q-1 -3 -6 -7 Q-16 -10 -17 0 Z",
      "#e08a35",
    )
    line(pen, [at(-8.0, 0.0), at(32.0, 0.0)], 2.8, ink.black)
    ink.disc(pen, at(34.0, 1.0), 3.2, "#e08a35")
  })

  hand = body.arms[1].hand
  line(pen, [hand, hand.toward(bridge, 50.0 / (bridge - hand).length())], 1.5, ink.cream)
}
