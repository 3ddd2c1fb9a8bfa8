// The choreography. Each move is a few key poses, and the frames between them are blended.
import ../rules/routine { Bundles, Move }
import ./cook { Hands }
import ./geometry { at, ease, mix }
import ./ribbon { Ribbon, hank }

pub data Pose { hands: Hands, ribbons: List<Ribbon> }

const wide = Hands { left: at(-215.0, 285.0), right: at(215.0, 285.0) }

fn stretched(strands: Int, sag: F64 = 42.0) -> Ribbon {
  hank(wide.left, wide.right, at(0.0, sag), strands)
}

fn on_tray(strands: Int) -> Ribbon {
  hank(at(100.0, 490.0), at(288.0, 490.0), at(0.0, 2.0), strands, share: 0.45)
}

fn in_the_air(strands: Int) -> Ribbon {
  hank(at(50.0, 190.0), at(295.0, 235.0), at(10.0, -60.0), strands, share: 0.7)
}

pub fn resting(bundles: Bundles) -> Pose {
  beside_tray(Pose { hands: wide, ribbons: [stretched(bundles.held)] }, bundles.aside)
}

pub fn moving(before: Bundles, move: Move, progress: F64) -> Pose {
  keys = match move {
    :fold => fold(before.held)
    :cut => cut(before.held)
    :thirds => thirds(before.held)
    :toss => toss(before)
    :join => join(before)
  }

  beside_tray(between(keys, progress), if move == :join { 0 } else { before.aside })
}

fn beside_tray(take pose: Pose, aside: Int) -> Pose {
  if aside > 0 { pose.ribbons.insert(0, on_tray(aside)) }
  pose
}

fn between(keys: [Pose], progress: F64) -> Pose {
  place = progress * F64(keys.size - 1)
  index = place.to_int_clamped(0, keys.size - 2)
  (from, to, part) = (keys[index], keys[index + 1], place - F64(index))

  // The cook slows at each key pose, but doesn't stop.
  amount = mix(part, ease(part), 0.7)
  Pose {
    hands: Hands {
      left: from.hands.left.toward(to.hands.left, amount),
      right: from.hands.right.toward(to.hands.right, amount),
    },
    ribbons: List.filled_by(from.ribbons.size, i => from.ribbons[i].toward(to.ribbons[i], amount)),
  }
}

// The hands meet, and then the right one hooks the hanging loop and draws it out.
fn fold(held: Int) -> List<Pose> {
  met = Hands { left: at(-62.0, 255.0), right: at(12.0, 255.0) }
  hooked = Hands { left: at(-130.0, 255.0), right: at(95.0, 385.0) }
  loop_end = at(-20.0, 455.0)
  [
    Pose { hands: wide, ribbons: stretched(held).lengths(2) },
    Pose {
      hands: met,
      ribbons: [
        hank(met.left, loop_end, at(-42.0, 42.0), held, share: 0.6),
        hank(loop_end, met.right, at(42.0, 42.0), held, share: 0.6),
      ],
    },
    Pose {
      hands: hooked,
      ribbons: [
        hank(hooked.left, hooked.right, at(-25.0, 50.0), held, share: 0.6),
        hank(hooked.right, hooked.left, at(12.0, -20.0), held, share: 0.6),
      ],
    },
    Pose {
      hands: wide,
      ribbons: [
        stretched(2 * held).layer(held, held),
        stretched(2 * held).layer(0, held).doubled_back(),
      ],
    },
  ]
}

// The bundle is pulled taut under the cleaver, and its two halves are swung up side by side.
fn cut(held: Int) -> List<Pose> {
  apart = Hands { left: at(-185.0, 255.0), right: at(185.0, 255.0) }
  [
    Pose { hands: wide, ribbons: stretched(held).lengths(2) },
    Pose { hands: wide, ribbons: stretched(held, sag: 20.0).lengths(2) },
    Pose {
      hands: apart,
      ribbons: [
        hank(apart.left, at(-70.0, 420.0), at(-20.0, 20.0), held, share: 0.7),
        hank(at(70.0, 420.0), apart.right, at(20.0, 20.0), held, share: 0.7),
      ],
    },
    Pose {
      hands: wide,
      ribbons: [stretched(2 * held).layer(0, held), stretched(2 * held).layer(held, held)],
    },
  ]
}

// The bundle is whipped into a Z, which closes up into three layers.
fn thirds(held: Int) -> List<Pose> {
  tilted = Hands { left: at(-175.0, 240.0), right: at(165.0, 400.0) }
  (first_bend, second_bend) = (at(150.0, 275.0), at(-150.0, 370.0))
  zigzag = Pose {
    hands: tilted,
    ribbons: [
      hank(tilted.left, first_bend, at(55.0, -20.0), held, share: 0.5),
      hank(first_bend, second_bend, at(0.0, 0.0), held, share: 0.5),
      hank(second_bend, tilted.right, at(-55.0, 20.0), held, share: 0.5),
    ],
  }

  tripled = stretched(3 * held)
  closed = Pose {
    hands: wide,
    ribbons: [
      tripled.layer(0, held),
      tripled.layer(held, held).doubled_back(),
      tripled.layer(2 * held, held),
    ],
  }

  [Pose { hands: wide, ribbons: stretched(held).lengths(3) }, zigzag, closed]
}

fn toss(before: Bundles) -> List<Pose> {
  (whole, half) = (stretched(before.held), before.held / 2)
  [
    Pose { hands: wide, ribbons: [whole.layer(half, half), whole.layer(0, half)] },
    throwing(half),
    Pose { hands: wide, ribbons: [stretched(half), on_tray(before.aside + half).layer(0, half)] },
  ]
}

fn join(before: Bundles) -> List<Pose> {
  (held, aside) = (before.held, before.aside)
  joined = stretched(held + aside)
  reaching = Hands { left: at(-195.0, 275.0), right: at(140.0, 440.0) }
  lowered = hank(reaching.left, reaching.right, at(-12.0, 36.0), held)
  [
    Pose { hands: wide, ribbons: [stretched(held), on_tray(aside)] },
    Pose { hands: reaching, ribbons: [lowered, on_tray(aside)] },
    Pose { hands: wide, ribbons: [joined.layer(0, held), joined.layer(held, aside)] },
  ]
}

fn throwing(half: Int) -> Pose {
  hands = Hands { left: at(-200.0, 330.0), right: at(200.0, 305.0) }
  Pose { hands, ribbons: [hank(hands.left, hands.right, at(0.0, 60.0), half), in_the_air(half)] }
}
