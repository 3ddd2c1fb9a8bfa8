test "whatever its special, a course makes at least its lowest target" {
  course = each(courses)
  var rng = random.new(3), specials: List<Move?> = [none]
  if course.repertoire == Move.all { specials.append(Move.all.map(move => some(move))) }
  for special in specials {
    for target in [course.lowest, course.highest] {
      for _ in 0..10 {
        routine = Course { ..course, lowest: target, highest: target }.cook(special, edit rng)
        expect routine.count() >= course.lowest
      }
    }
  }
}

test "without a special, a course reaches its highest target" {
  course = each(courses)
  var rng = random.new(3)
  for _ in 0..10 {
    expect Course { ..course, lowest: course.highest }.cook(none, edit rng).count()
      >= course.highest
  }
}
