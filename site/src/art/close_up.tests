import ./axis { read_label }
import ./geometry { Area, is_on_canvas, overlap }

// The canvas on the smallest phone, with and without a scroll bar, on the next phone, on a sideways
// one with and without the warning, on a tablet and on a desktop.
const frames = [
  (287.0, 240.0), (302.0, 240.0), (357.0, 270.0), (649.0, 228.0), (649.0, 240.0), (696.0, 630.0),
  (1146.0, 534.0),
]

// `digit` is the width of one, as a part of the type's size.
fn pill_width(text: Str, size: F64, digit: F64) -> F64 {
  widths = text.bytes.map(letter => match letter {
    ',' => 0.55
    'M' => 1.45
    else => 1.0
  })

  size * (1.0 + digit * widths.sum())
}

fn around(label: SheafLabel, width: F64, height: F64) -> Area {
  Area { corner: label.center.minus(at(width, height).times(0.5)), width, height }
}

// The labels of a finished close-up that are off the canvas, or that the key or another's pill
// reaches.
fn broken_labels(total: Strands, frame: Frame, digit: F64) -> List<Text> {
  bundle = sheaves.whole(total)
  shot = Shot {
    frame,
    focus: bundle.center,
    reach: bundle.radius,
    detail: whole_detail,
    total,
    counted: total,
    guess: 5,
  }

  labels = shot.labels(bundle.parts(), (text, size) => pill_width(text, size, digit))
  expect labels.sum(label => read_label(label.text)) == total

  key = [(0, 170.0), (1, 115.0)].map(((row, width)) => Area {
    corner: key_corners[row],
    width,
    height: 28.0,
  })

  pills =
    labels.map(label => around(label, pill_width(label.text, label.size, digit), 1.6 * label.size))
  var broken = List<Text>()
  for index, label in labels {
    letters = around(label, pills[index].width - label.size, label.size)
    is_inside = is_on_canvas(letters, frame.width, frame.height)
    is_clear = (key + pills[..index] + pills[index + 1..]).all(other => not overlap(letters, other))
    if not is_inside or not is_clear { broken.push("{label.text} of {total} at {frame.width}") }
  }

  broken
}

// The picture depends only on the number of full sheaves, and on the size of the last one. That
// changes just after each round number, and its label grows at each power of ten.
test "every count's labels are whole, in narrow type or in wide" {
  set_time_limit(2m)
  ((width, height), digit) = (each(frames), each(0.5, 0.56, 0.63, 0.7))
  var broken = List<Text>()
  for zeros in 0..=6 {
    full = 10.pow(zeros)
    var rests: List<Int> = [full]
    for fewer in 0..zeros {
      for first in 1..=9 {
        rests.extend([first * 10.pow(fewer), first * 10.pow(fewer) + 1])
      }
    }

    for count in 1..=9 {
      for rest in rests {
        total = count * full + rest
        if total >= 5 {
          broken.append(broken_labels(total, Frame { width, height }, digit))
        }
      }
    }
  }

  expect broken == []
}
