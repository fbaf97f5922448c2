// How a sorted list's values stand to its gaps, in the words that the claims use. None of this is
// built, and it calls none of the package. `start` is what the first gap is added to, which is zero
// for a list as it's stored. proofs/gaps.stet has the lemmas.

part proofs/gaps

// The value that comes before a position.
pub spec fn value_before(start: u32, values: [u32], position: Int) -> u32 {
  values.get(position - 1) else start
}

// No value is less than the one before it.
pub spec fn rises_from(start: u32, values: [u32]) -> Bool {
  every i in 0..values.size { value_before(start, values, i) <= values[i] }
}

// Each value after the first is the one before it plus its own gap.
pub spec fn rises_by(values: [u32], gaps: [u32]) -> Bool {
  values.size == gaps.size and every i in 1..values.size { values[i] == values[i - 1] + gaps[i] }
}

// The value at this position is the first that's less than the one before it.
pub spec fn first_falls_at(position: Int, start: u32, values: [u32]) -> Bool {
  0 <= position < values.size
    and values[position] < value_before(start, values, position)
    and rises_from(start, values[..position])
}

// Each value less the one before it. This only means something for values that rise.
pub spec fn gaps_of(start: u32, values: [u32]) -> List<u32> {
  opaque

  claim result.size == values.size
  claim every i in 0..values.size {
    result[i] == max(values[i] - value_before(start, values, i), 0)
  }

  range_list(0, values.size).map(i => u32(max(values[i] - value_before(start, values, i), 0)))
}

// No value would be above the largest u32.
pub spec fn fit(start: u32, gaps: [u32]) -> Bool { start + gaps.sum() <= 0xffff_ffff }

// The value at this position is the first that would be above the largest u32.
pub spec fn first_overflows_at(position: Int, gaps: [u32]) -> Bool {
  0 <= position < gaps.size and fit(0, gaps[..position]) and not fit(0, gaps[..position + 1])
}

// Each gap added to all of those before it. This only means something if every total is a u32.
pub spec fn totals_of(start: Int, gaps: [u32]) -> List<u32> {
  opaque

  claim result.size == gaps.size
  claim every i in 0..gaps.size {
    result[i] == (start + gaps[..i + 1].sum()).clamp(0, 0xffff_ffff)
  }

  range_list(0, gaps.size).map(i => u32((start + gaps[..i + 1].sum()).clamp(0, 0xffff_ffff)))
}
