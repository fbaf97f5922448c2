part of sorted

// Whatever its base, a view is its first value, and then its later gaps added to that.
proof fn View.splits(self) {
  require @size > 0

  spec first = @items()[0]
  spec later = @gaps.items()[1..]
  claim first == @base + @gaps.items()[0] and @total == first + later.sum()
  claim @items() == [first] + totals_of(first, later)
}

// A view's values rise to its total, by its gaps.
proof fn View.rises(self) {
  require @size > 0
  claim rises_from(0, @items()) and @items()[@size - 1] == @total
  claim every i in 1..@size { @items()[i] == @items()[i - 1] + @gaps.items()[i] }

  @splits()
  totals_rise(@items()[0], @gaps.items()[1..])
}

// What's ahead of a cursor is in order.
proof fn Cursor.rises(self) {
  claim every j in 0..@ahead().size {
    every i in 0..j { @ahead()[i] <= @ahead()[j] }
  }

  claim every j in 0..blocks.value_count {
    every i in 0..j { @block[i] <= @block[j] }
  }
}

// The next `count` gaps can be added up by themselves.
proof fn Cursor.splits(self, count: Int) {
  require 0 <= count <= @gaps.remaining()

  spec start = @block[last_lane]
  spec front = totals_of(start, @gaps.ahead()[..count])
  spec middle = value_before(start, front, count)
  claim middle == start + @gaps.ahead()[..count].sum() and fit(middle, @gaps.ahead()[count..])
  claim rises_from(start, front)
  claim totals_of(start, @gaps.ahead()) == front + totals_of(middle, @gaps.ahead()[count..])
}

// How many times a value is in the list that has fewer of it.
spec fn in_both(value: u32, first: [u32], second: [u32]) -> Int {
  min(first.count_of(value), second.count_of(value))
}

// Values that are below all of the other list's can't be in both.
proof fn passing_loses_none(values: [u32], passed: Int, lowest: u32, other: [u32]) {
  require 0 <= passed <= values.size, every i in 0..passed { values[i] < lowest }
  require every i in 0..other.size { lowest <= other[i] }
  claim every value: u32 {
    in_both(value, values[passed..], other) == in_both(value, values, other)
  }
}

proof fn pairs_off(first: [u32], second: [u32]) {
  require first.size > 0, second.size > 0, first[0] == second[0]
  claim every value: u32 {
    in_both(value, first, second)
      == Int(value == first[0]) + in_both(value, first[1..], second[1..])
  }
}
