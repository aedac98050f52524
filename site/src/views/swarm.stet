// Lays out dots along a scale so that none overlaps. The strongest are on the left, as on the
// board.

pub const width = 1200.0
const margin = 20.0

pub data Scale { low: Int, high: Int }

// The whole numbers that take in every value. A corrected rating may be outside 1 to 10.
pub fn scale_for(values: [F64]) -> Scale {
  low = (values.min() else 1.0).floor().to_int_clamped()
  Scale { low, high: max(low + 1, (values.max() else 10.0).ceil().to_int_clamped()) }
}

pub fn Scale.x(self, value: F64) -> F64 {
  margin + (width - 2.0 * margin) * (F64(@high) - value) / F64(@high - @low)
}

// Row 0 is the lowest.
pub data Spot { x: F64, row: Int }

// Gives each value the lowest row that has room for it. A missing value gets no spot.
pub fn arrange(values: [F64?], scale: Scale, diameter: F64) -> List<Spot?> {
  var spots = List<Spot?>.filled(values.size, none)
  var row_ends = List<F64>()
  for at in values.sorted_indexes((a, b) => (a else F64.infinity()) > (b else F64.infinity())) {
    x = scale.x(values[at] else continue)
    row = row_ends.find_where(end => x - end >= diameter) else row_ends.size
    if row == row_ends.size { row_ends.push(x) } else { row_ends[row] = x }
    spots[at] = Spot { x, row }
  }

  spots
}

test "dots that would touch are stacked" {
  spots = arrange([5.0, none, 6.0, 5.0, 4.0], Scale { low: 4, high: 6 }, 20.0)
  expect spots.map(spot => spot.map(it => "{it.x.to_fixed(0)}/{it.row}") else "none")
    == ["600/0", "none", "20/0", "600/1", "1180/0"]
}

test "a scale has some length even if every value is the same" {
  expect scale_for([7.0, 7.0]) == Scale { low: 7, high: 8 }
}
