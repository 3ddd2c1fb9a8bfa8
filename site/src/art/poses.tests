// The strands that run from one hand to the other, and those that lie anywhere else.
fn strands_shown(pose: Pose) -> (Int, Int) {
  var held = 0, elsewhere = 0
  for piece in pose.ribbons {
    path = piece.strand(0.5)
    is_held = [pose.hands.left, pose.hands.right].all(
      hand => path.any(point => point.minus(hand).length() < 20.0)
    )
    if is_held { held += piece.strands } else { elsewhere += piece.strands }
  }

  (held, elsewhere)
}

test "each move's animation ends with the right strands in hand and on the tray" {
  before = Bundles { held: 6, aside: 1 }
  expect strands_shown(resting(before)) == (6, 1)
  expect Move.all.map(move => strands_shown(moving(before, move, 1.0)))
    == [(12, 1), (12, 1), (18, 1), (3, 4), (7, 0)]
}

test "the noodles stay within the part of the stall that a phone shows" {
  before = each(Bundles { held: 2, aside: 1 }, Bundles { held: 3_000_000, aside: 1 })
  pose = moving(before, each(Move.all), F64(each(0..=12)) / 12.0)
  for piece in pose.ribbons {
    for point in piece.strand(0.0) + piece.strand(1.0) {
      expect point.x.abs() < 320.0 and 0.0 < point.y < 560.0
    }
  }
}
