import ../rules/routine { Strands }

fn single_strands(sheaf: Sheaf) -> List<Sheaf> {
  if sheaf.strands == 1 { [sheaf] } else { sheaf.parts().flat_map(single_strands) }
}

expect whole(2304).parts().map(part => part.strands) == [1000, 1000, 304]
expect nested_firsts(2304).map(sheaf => sheaf.strands) == [10, 100, 1000, 2304]

test "every strand has one place in the picture" {
  strands = each(1, 9, 10, 11, 100, 101, 768, 1024)
  expect single_strands(whole(strands)).map(strand => strand.before)
    == List.filled_by(strands, i => Int(i))
}

test "a sheaf's parts add up, fit inside it and don't overlap" (strands: Strands) {
  sheaf = whole(strands)
  parts = sheaf.parts()
  expect strands == 1 or parts.sum(part => part.strands) == strands
  for index, part in parts {
    expect part.center.length() + part.radius < sheaf.radius
    for other in parts[..index] {
      expect part.center.minus(other.center).length() > 0.999 * (part.radius + other.radius)
    }
  }
}
