// Counting a bundle: by ones up to ten, by tens up to a hundred, and so on, and then what's left
// over by smaller and smaller units.
import ./routine { Strands }

pub table Unit     | size: Int | singular: Str      | plural: Str {
  one              | 1         | "one"              | "ones"
  ten              | 10        | "ten"              | "tens"
  hundred          | 100       | "hundred"          | "hundreds"
  thousand         | 1000      | "thousand"         | "thousands"
  ten_thousand     | 10_000    | "ten thousand"     | "ten thousands"
  hundred_thousand | 100_000   | "hundred thousand" | "hundred thousands"
  million          | 1_000_000 | "million"          | "millions"
}

// One more `unit` brings the running total to `counted`.
pub data Beat { unit: Unit, counted: Int }

table largest_unit(limit: Int) -> Unit {
  1_000_000..=10_000_000 => :million
  100_000..=999_999      => :hundred_thousand
  10_000..=99_999        => :ten_thousand
  1000..=9999            => :thousand
  100..=999              => :hundred
  10..=99                => :ten
  else                   => :one
}

pub fn beats(total: Strands) -> List<Beat> {
  // No strand is missed or counted twice.
  claim result.size > 0 and result[result.size - 1].counted == total
  claim every beat in result { 1 <= beat.counted <= total }
  claim result[0].counted == result[0].unit.size
  claim every i in 1..result.size {
    result[i].counted == result[i - 1].counted + result[i].unit.size
  }

  var found: List<Beat> = [Beat { unit: :one, counted: 1 }], counted = 1
  while counted < total {
    unit = largest_unit(min(counted, total - counted))
    counted += unit.size
    found.push(Beat { unit, counted })
  }

  found
}

// A count by place value, such as "3 thousands" and "1 ten".
pub fn places(count: Int) -> List<Text> {
  var found = List<Text>(), rest = count
  for unit in reverse Unit.all {
    if rest >= unit.size {
      found.push((rest / unit.size).with_noun(unit.singular, unit.plural))
    }

    rest %= unit.size
  }

  found
}
