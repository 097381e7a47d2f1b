// Places numbers along one axis of a chart.

pub type Scale { low: Int, high: Int, from: F64, to: F64 } where low < high

// Covers all of `values` and zero, out to a multiple of `step` at each end. It puts the lowest at
// `from` and the highest at `to`.
pub fn Scale.around(values: [Int], step: Int, from: F64, to: F64) -> Scale {
  require step > 0

  low = min(values.min() else 0, 0).floor_div(step) * step
  high = max(values.max() else 0, 0).ceil_div(step) * step
  Scale { low, high: max(high, low + step), from, to }
}

pub fn Scale.at(self, value: Int) -> F64 {
  (@from + (@to - @from) * F64(value - @low) / F64(@high - @low)).round_to(1)
}

// Round numbers to label, zero among them. There are no more than `most`.
pub fn Scale.ticks(self, step: Int, most: Int) -> List<Int> {
  require step > 0 and most > 1

  spacing = (@high - @low).ceil_div(step * (most - 1)) * step
  first = @low.ceil_div(spacing)
  List.filled_by(@high.floor_div(spacing) - first + 1, i => (first + i) * spacing)
}

test "a scale takes in zero and every value" {
  scale = Scale.around([-20, 130], 50, 0.0, 400.0)
  expect [-50, 0, 150].map(it => scale.at(it)) == [0.0, 100.0, 400.0]
  expect scale.ticks(50, 6) == [-50, 0, 50, 100, 150]
  expect scale.ticks(50, 3) == [0, 100]
  expect Scale.around([], 50, 0.0, 400.0).ticks(50, 6) == [0, 50]
}
