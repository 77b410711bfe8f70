import random { Rng }

fn somewhere(edit rng: Rng, reach: Int) -> Point {
  Point { x: rng.below(2 * reach) - reach, y: rng.below(2 * reach) - reach }
}

fn as_distance(miles: F64, more: Int) -> Distance {
  (miles * geo.mile + F64(more)).round().to_int_clamped(0, geo.degree)
}

test "a line is clear of an edge by their gap, and by no more" (seed: Int) {
  var rng = random.new(seed)
  for _ in 0..50 {
    // The edge may be a rock, or run on for thousands of miles.
    line = Line { from: somewhere(edit rng, 20_000), to: somewhere(edit rng, 20_000) }
    from = somewhere(edit rng, 50_000)
    to = [from, somewhere(edit rng, 50_000), somewhere(edit rng, 80 * geo.degree)][rng.below(3)]
    (edge, y) = (Line { from, to }, rng.below(85 * geo.degree))
    gap = line.gap_to(edge, geo.narrowing_at(F64(y)))
    expect Piece { line }.is_clear_of(edge, as_distance(gap, -2), scales_at(y).1)
    expect not Piece { line }.is_clear_of(edge, as_distance(gap, 2), scales_at(y).1)
  }
}

const eastward = Line { from: Point { x: 0, y: 0 }, to: Point { x: 1600, y: 0 } }

test "only the piece is measured, and not the rest of its line" {
  rock = Point { x: 1600, y: 300 }
  half = Piece { line: eastward, last: all_parts / 2 }
  expect half.is_clear_of(Line { from: rock, to: rock }, 499, full_scale / 2)
  expect not half.is_clear_of(Line { from: rock, to: rock }, 501, full_scale / 2)
}

test "a piece is within a circle only if both of its ends are" {
  half = Piece { line: eastward, first: all_parts / 2 }
  middle = Point { x: each(800, 1600), y: 300 }
  expect half.is_within(500, middle, full_scale / 2)
  expect not half.is_within(499, middle, full_scale / 2)
}
