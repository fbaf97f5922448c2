part of gaps

// Gaps that fit give values that rise, and are the gaps of those values.
pub proof fn totals_rise(start: u32, gaps: [u32]) {
  require fit(start, gaps)

  spec values = totals_of(start, gaps)
  claim every i in 0..gaps.size { values[i] == value_before(start, values, i) + gaps[i] }
  claim rises_from(start, values) and gaps_of(start, values) == gaps
  claim every i in 0..gaps.size { start <= values[i] <= start + gaps.sum() }
  claim value_before(start, values, gaps.size) == start + gaps.sum()
}

// Values that rise are the totals of their gaps.
pub proof fn gaps_add_up(start: u32, values: [u32]) {
  require rises_from(start, values)

  spec gaps = gaps_of(start, values)
  claim start + gaps.sum() == value_before(start, values, values.size)
  claim totals_of(start, gaps) == values

  prove every i in 0..=values.size { start + gaps[..i].sum() == value_before(start, values, i) }
}

// Values that rise by some gaps are their totals, from a start that makes up for the first gap.
pub proof fn steps_add_up(values: [u32], gaps: [u32]) {
  require values.size > 0, rises_by(values, gaps)

  spec start = values[0] - gaps[0]
  claim totals_of(start, gaps) == values and start + gaps.sum() == values[values.size - 1]

  prove every i in 0..values.size { start + gaps[..i + 1].sum() == values[i] }
}

// The gaps after a position carry on from the value before it.
pub proof fn totals_split(start: u32, gaps: [u32], position: Int) {
  require fit(start, gaps), 0 <= position <= gaps.size

  spec values = totals_of(start, gaps)
  spec middle = value_before(start, values, position)
  claim middle == start + gaps[..position].sum()
  claim middle + gaps[position..].sum() == start + gaps.sum()
  claim totals_of(start, gaps[..position]) == values[..position]
  claim totals_of(middle, gaps[position..]) == values[position..]
}

// What adding values after a list's gaps comes to.
pub proof fn values_follow(gaps: [u32], last: u32, more: [u32]) {
  require last == gaps.sum()

  spec all = totals_of(0, gaps) + more
  spec joined = gaps + gaps_of(last, more)
  claim rises_from(0, all) == rises_from(last, more)
  claim if rises_from(last, more) {
    totals_of(0, joined) == all and joined.sum() == value_before(last, more, more.size)
  }

  claim every position in 0..more.size {
    if first_falls_at(position, last, more) { first_falls_at(gaps.size + position, 0, all) }
  }

  if rises_from(last, more) { gaps_add_up(last, more) }
}

// Values that come later can't mend a fall, or come before it.
pub proof fn fall_stays_first(front: [u32], all: [u32]) {
  require front.is_prefix_of(all)
  claim if rises_from(0, all) { rises_from(0, front) }
  claim every position in 0..front.size {
    if first_falls_at(position, 0, front) { first_falls_at(position, 0, all) }
  }
}

pub proof fn sum_carries_on(gaps: [u32], done: Int, end: Int) {
  require 0 <= done <= end <= gaps.size
  claim gaps[..done].sum() + gaps[done..][..end - done].sum() == gaps[..end].sum()
  claim gaps[..end].sum() <= gaps.sum()
}
