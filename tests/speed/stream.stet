// The samples that the checks feed a chart, which are a millisecond apart.

pub fn ms(n: Int) -> Moment { Moment.epoch() + n * 1ms }

pub fn value_at(n: Int) -> F64 { F64(n % 977) }

// Returns a sample for each millisecond from the first up to the end.
pub fn batch(first: Int, end: Int) -> List<(Moment, F64)> {
  List.filled_by(end - first, i => (ms(first + i), value_at(first + i)))
}
