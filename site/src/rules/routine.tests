test "each move changes the count as it says" {
  routine = scripted(3, [:fold, :thirds, :toss, :cut, :join])
  expect routine.stages.map(stage => stage.held) == [3, 6, 18, 9, 18, 27]
  expect routine.stages.map(stage => stage.aside) == [0, 0, 0, 9, 9, 0]
  expect (routine.start(), routine.count()) == (3, 27)
}

test "tosses pile up on the tray, and count only if they're joined" {
  expect scripted(4, [:toss, :toss, :thirds]).count() == 3
  expect scripted(4, [:toss, :toss, :thirds, :join]).count() == 6
}

test "an odd bundle isn't halved, and an empty tray isn't joined" {
  expect scripted(3, [:toss, :join, :thirds, :toss]).moves == [:thirds]
}

test "the count stops short of the end of the scale" {
  routine = scripted(2, List.filled(40, Move.fold))
  expect routine.count() == 8_388_608 and routine.times(:fold) == 22
  expect routine.allows(:toss) and not routine.allows(:thirds)
}

test "the count matches a kitchen that handles every strand" (start: Handful, wishes: [Move; 8]) {
  routine = scripted(start, wishes)
  var hands = "|".repeat(start), tray = ""
  for move in routine.moves {
    match move {
      :fold | :cut => hands = hands.replace("|", "||")
      :thirds => hands = hands.replace("|", "|||")
      :toss => {
        expect hands.replace("||", "") == ""
        hands = hands.replace("||", "|")
        tray.add(hands)
      }
      :join => hands.add(replace(edit tray, ""))
    }
  }

  expect routine.count() == hands.size
}
