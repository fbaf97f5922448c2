// Lists whose values never go down, such as an index's document numbers. One is stored as exactly
// the plain list of its gaps: its first value, and then each value less the one before. Every call
// here takes and gives true values.

pub module

must not panic
must terminate

part proofs/sorted

import masks
import cpu/simd512
import ./blocks
import ./format { encoding, frame_of }
import ./gaps {
  fall_stays_first, first_falls_at, first_overflows_at, fit, gaps_of, rises_by, rises_from,
  steps_add_up, sum_carries_on, totals_of, totals_rise, totals_split, value_before, values_follow,
}
import ./groupvarint
import ./reading
import ./summing

// A value is less than the one before it. This is the position that the first such value would
// have had in the whole list.
pub data OutOfOrder { position: Size }

OutOfOrder is Shown {
  fn text(self) -> Text {
    "the value at position {@position} is less than the one before it"
  }
}

// A list's gaps add up to more than a u32 holds. This is the position of the first value that would
// be too large.
pub data Overflow { position: Size }

Overflow is Shown {
  fn text(self) -> Text {
    "the value at position {@position} would be above 4,294,967,295"
  }
}

// A shift would take a list's first value below zero, or its last above the largest u32.
pub type OutOfRange = too_low | too_high

OutOfRange is Shown {
  fn text(self) -> Text {
    match self {
      :too_low => "the shift would take the first value below 0"
      :too_high => "the shift would take the last value above 4,294,967,295"
    }
  }
}

pub fn encode(values: [u32]) -> List<u8> fails OutOfOrder {
  claim succeeds == values.is_sorted()
  claim if succeeds { result == encoding(gaps_of(0, values)) }
  claim if fails fault { first_falls_at(fault.position, 0, values) }

  groupvarint.encode(find_gaps(0, 0, values))
}

// Adds a frame to the end of a message. If it fails, the message is as it was.
pub fn encode_frame_into(values: [u32], edit out: List<u8>) fails OutOfOrder {
  claim succeeds == values.is_sorted()
  claim out == if succeeds { old out + frame_of(gaps_of(0, values)) } else { old out }
  claim if fails fault { first_falls_at(fault.position, 0, values) }

  groupvarint.encode_frame_into(find_gaps(0, 0, values), edit out)
}

// Returns the gaps of values that are to follow `count` others, of which `start` is the last.
fn find_gaps(count: Size, start: u32, values: [u32]) -> List<u32> fails OutOfOrder {
  proved require count <= 4 * Size.max_items()
  claim succeeds == rises_from(start, values)
  claim if succeeds { result == gaps_of(start, values) }
  claim if fails fault { first_falls_at(fault.position - count, start, values) }

  var found = List.filled(values.size, u32(0)), previous = start
  for at, value in values {
    invariant previous == value_before(start, values, at) and rises_from(start, values[..at])

    // The gaps so far have been found.
    invariant found[..at] == gaps_of(start, values)[..at]

    if value < previous { fail OutOfOrder { position: count + at } }
    found[at] = value - previous
    previous = value
  }

  found
}

// Turns gaps into the values that follow `start`, and returns the last.
fn add_up(start: u32, edit numbers: [u32]) -> u32 {
  proved require fit(start, numbers)
  claim numbers == totals_of(start, old numbers)
  claim result == start + (old numbers).sum()

  var total = start
  for at, edit number in numbers {
    invariant total == start + (old numbers)[..at].sum() and numbers[at..] == (old numbers)[at..]

    // The gaps that are left still fit. An importer's proof that it can't panic needs this.
    invariant total + (old numbers)[at..].sum() <= u32.max_value()

    total += number
    number = total
  }

  total
}

// A sorted list that owns its gaps. A call that fails leaves it as it was.
pub type Packed {
  pub readonly size: Size = 0,
  gaps: groupvarint.Packed = groupvarint.Packed.new(),
  // The last value, or zero if there's none.
  total: u32 = 0,
}
  claim @size == @gaps.size and @total == @gaps.items().sum()

// The list's values, for claims.
pub spec fn Packed.items(self) -> List<u32> { totals_of(0, @gaps.items()) }

// A list has only one encoding, so two are equal exactly when their values are.
pub Packed is Equal

pub fn Packed.new() -> Packed {
  claim result.items() == []

  Packed {}
}

pub fn Packed.of(values: [u32]) -> Packed fails OutOfOrder {
  claim succeeds == values.is_sorted()
  claim if succeeds { result.items() == values }
  claim if fails fault { first_falls_at(fault.position, 0, values) }

  var packed = Packed.new()
  packed.extend(values)
  packed
}

pub inline fn Packed.push(edit self, value: u32) fails OutOfOrder {
  spec all = (old self).items() + [value]

  claim succeeds == rises_from(0, all)
  claim if succeeds { @items() == all } else { identical(self, old self) }
  claim if fails fault { first_falls_at(fault.position, 0, all) }

  if value < @total { fail OutOfOrder { position: @size } }
  @gaps.push(value - @total)
  @size = @gaps.size
  @total = value
}

// Adds the values at the end. It's faster than pushing each one.
pub fn Packed.extend(edit self, values: [u32]) fails OutOfOrder {
  spec all = (old self).items() + values

  claim succeeds == rises_from(0, all)
  claim if succeeds { @items() == all } else { identical(self, old self) }
  claim if fails fault { first_falls_at(fault.position, 0, all) }

  proof values_follow(@gaps.items(), @total, values)
  last = values.last() else return
  @gaps.extend(find_gaps(@size, @total, values))
  @size = @gaps.size
  @total = last
}

// Adds a sorted list at the end, without decoding it.
pub fn Packed.append(edit self, view: View) fails OutOfOrder {
  spec all = (old self).items() + view.items()

  claim succeeds == rises_from(0, all)
  claim if succeeds { @items() == all } else { identical(self, old self) }
  claim if fails fault { first_falls_at(fault.position, 0, all) }

  proof values_follow(@gaps.items(), @total, view.items())
  proof if view.size > 0 { view.splits() }
  @push(view.first() else return)
  @gaps.append(view.later_gaps())
  @size = @gaps.size
  @total = view.total
}

// Makes one list of several, in the order given, without decoding them.
pub fn join(views: [View]) -> Packed fails OutOfOrder {
  spec all = views.flat_map(view => view.items())

  claim succeeds == rises_from(0, all)
  claim if succeeds { result.items() == all }
  claim if fails fault { first_falls_at(fault.position, 0, all) }

  var joined = Packed.new()
  for at, view in views {
    invariant joined.items() == views[..at].flat_map(each => each.items())

    proof fall_stays_first(joined.items() + view.items(), all)
    joined.append(view)
  }

  joined
}

pub fn Packed.view(self) -> View {
  claim never allocates
  claim result.items() == @items()

  View { size: @size, gaps: @gaps.view(), base: 0, total: @total }
}

type Base = Int where -0xffff_ffff <= it <= 0xffff_ffff

// A sorted list that borrows its gaps. They're known to fit, so reading it can't fail.
pub type View {
  pub readonly size: Size,
  gaps: groupvarint.View,
  // What the first gap is added to. It's zero, except in a slice or a shift. A shift down can make
  // it negative, as long as the first gap makes up for that.
  base: Base,
  // The base with every gap added.
  total: u32,
} where size == gaps.size
  claim @total == @base + @gaps.items().sum()
  claim if @size > 0 { @base + @gaps.items()[0] >= 0 }

// The list's values, for claims.
pub spec fn View.items(self) -> List<u32> { totals_of(@base, @gaps.items()) }

inline fn View.empty(gaps: groupvarint.View) -> View {
  require gaps.size == 0

  View { size: 0, gaps, base: 0, total: 0 }
}

// Takes a plain list as the gaps of a sorted one. This adds them all up.
pub fn View.open(gaps: groupvarint.View) -> View fails Overflow {
  claim never allocates
  claim succeeds == fit(0, gaps.items())
  claim if succeeds {
    result.items().is_sorted() and gaps_of(0, result.items()) == gaps.items()
  }

  claim if fails fault { first_overflows_at(fault.position, gaps.items()) }

  var cursor = gaps.cursor(), total: u32 = 0
  loop {
    decreases cursor.remaining()
    invariant cursor.position <= gaps.size and cursor.ahead() == gaps.items()[cursor.position..]
    invariant total == gaps.items()[..cursor.position].sum()

    spec before = cursor.position
    total += cursor.add_up_blocks(cursor.remaining(), u32.max_value() - total)
    proof sum_carries_on(gaps.items(), before, cursor.position)
    proof if cursor.position < gaps.size {
      sum_carries_on(gaps.items(), cursor.position, cursor.position + 1)
    }

    gap = cursor.next() else break
    total = total.checked_add(gap) else fail Overflow { position: cursor.position - 1 }
  }

  View { size: gaps.size, gaps, base: 0, total }
}

pub fn View.values(self) -> List<u32> {
  claim result.size == @size
  claim result == @items() and result.is_sorted()

  var values = @gaps.values()
  if @size == 0 { return values }
  values[0] = u32(@base + values[0])
  _ = add_up(0, edit values)
  values
}

// This and `last` take the same time however long the list is.
pub fn View.first(self) -> u32? {
  claim never allocates
  claim result == @items().first()

  u32(@base + try @gaps.get(0))
}

pub fn View.last(self) -> u32? {
  claim never allocates
  claim result == @items().last()

  if @size == 0 { none } else { @total }
}

// Returns the value at a position. This adds up the gaps before it, so use a cursor to visit
// several.
pub fn View.get(self, position: Int) -> u32? {
  claim never allocates
  claim result == @items().get(position)

  if not 0 <= position < @size { return none }
  var cursor = @cursor()
  cursor.skip(position)
  cursor.next()
}

// Returns the values at start..end, or none if that range isn't in the list. It copies nothing, but
// adds up the gaps before `end`, so use a cursor's `next_slice` to take many slices.
pub fn View.slice(self, start: Int, end: Int) -> View? {
  claim never allocates
  claim (result is not none) == (0 <= start <= end <= @size)
  claim if result is some(slice) { slice.size == end - start }
  claim if result is some(slice) { slice.items() == @items()[start..end] }

  gaps = try @gaps.slice(start, end)

  // An empty slice needs no sums, however far into the list it is.
  if gaps.size == 0 { return View.empty(gaps) }
  proof @rises()
  var cursor = @cursor()
  cursor.skip(start)
  cursor.slice_from_gaps(gaps)
}

// Returns the list with the offset added to each value. It copies nothing, and takes the same time
// however long the list is, since only the first gap would change.
pub fn View.shift(self, offset: Int) -> View fails OutOfRange {
  claim never uses reading.decode
  claim never uses summing.leading_blocks
  claim reading.decode_one.calls.size <= 1
  claim never allocates
  claim succeeds == every value in @items() { 0 <= value + offset <= 0xffff_ffff }
  claim if fails fault { (fault is :too_low) == (offset < 0) }
  claim if succeeds { result.size == @size }
  claim if succeeds {
    every i in 0..@size { result.items()[i] == @items()[i] + offset }
  }

  first = @first() else return self
  proof @rises()
  if offset < -Int(first) { fail :too_low }
  if offset > u32.max_value() - @total { fail :too_high }
  View { ..self, base: @base + offset, total: u32(@total + offset) }
}

// Returns what `encode` would for these values, without decoding them.
pub fn View.to_bytes(self) -> List<u8> {
  claim result == encoding(gaps_of(0, @items()))

  first = @first() else return @gaps.to_bytes()
  var bytes = List<u8>()
  @later_gaps().write_after(first, edit bytes)
  bytes.shrink_to_fit()
  bytes
}

// Adds what `encode_frame_into` would for these values, without decoding them.
pub fn View.write_frame(self, edit out: List<u8>) {
  claim out == old out + frame_of(gaps_of(0, @items()))

  first = @first() else return @gaps.write_frame(edit out)
  @later_gaps().write_frame_after(first, edit out)
}

// Only a list's first gap depends on what comes before it, so the others can be copied as they are.
fn View.later_gaps(self) -> groupvarint.View {
  require @size > 0
  claim every start: u32 {
    if start <= @items()[0] {
      gaps_of(start, @items()) == [@items()[0] - start] + result.items()
    }
  }

  proof @rises()
  @gaps.slice(1, @size) else never
}

pub fn View.cursor(self) -> Cursor {
  claim never allocates
  claim result.position == 0 and result.remaining() == @size
  claim result.ahead() == @items()

  // A block can't hold a negative base, so then the cursor starts with its first value ready.
  proof if @size > 0 { @splits() }
  var gaps = @gaps.cursor()
  start = if @base < 0 { @base + (gaps.next() else never) } else { @base }
  Cursor { position: 0, gaps, block: [u32(start); blocks.value_count] }
}

// Returns the values that are in both lists, in order. A value comes as many times as it does in
// the list that has fewer of it.
pub fn intersect(first: View, second: View) -> List<u32> {
  claim result.is_sorted()
  claim every value: u32 {
    result.count_of(value) == min(first.items().count_of(value), second.items().count_of(value))
  }

  // Whichever cursor is behind seeks the other's value, so the order of the lists doesn't matter.
  var left = first.cursor(), right = second.cursor(), common = List<u32>()
  while left.peek() is some(value) {
    decreases left.remaining()
    invariant if common.last() is some(last) {
      every each in left.ahead() { last <= each }
    }

    // Each pair of equal values has either been found, or is still ahead of both cursors.
    invariant every each: u32 {
      common.count_of(each) + in_both(each, left.ahead(), right.ahead())
        == in_both(each, first.items(), second.items())
    }

    proof left.rises()
    spec before = right
    reached = right.seek(value)
    proof passing_loses_none(before.ahead(), right.position - before.position, value, left.ahead())
    found = reached else break
    proof right.rises()
    spec from = left
    if found == value {
      proof pairs_off(left.ahead(), right.ahead())
      common.push(value)
      _ = left.next()
      _ = right.next()
    } else {
      _ = left.seek(found)
      proof passing_loses_none(from.ahead(), left.position - from.position, found, right.ahead())
    }
  }

  common
}

// Moves forward through a sorted list. To come back to a place, keep a copy of the cursor.
pub type Cursor {
  // How many values are behind the cursor.
  pub readonly position: Size,
  // This runs up to a block ahead of `position`. The values between the two are ready.
  gaps: groupvarint.Cursor,
  // It ends with those values. Even if there are none, its last lane has the value that the next
  // gap is added to.
  block: [u32; blocks.value_count],
  // A bit for each of the last eight searches of the block, set if it passed more than one value.
  longer_seeks: u8 = 0,
} where position <= gaps.position
  claim @ready() <= blocks.value_count
  claim @block.is_sorted() and fit(@block[last_lane], @gaps.ahead())

  // The values that are ready rise by the gaps that were read last.
  claim every lane in blocks.value_count - @ready()..last_lane {
    @block[lane + 1] == @block[lane] + @gaps.items()[@gaps.position - last_lane + lane]
  }

const last_lane = blocks.value_count - 1

// The values that a cursor has yet to pass, for claims.
pub spec fn Cursor.ahead(self) -> List<u32> {
  @block[blocks.value_count - @ready()..] + totals_of(@block[last_lane], @gaps.ahead())
}

pub fn Cursor.remaining(self) -> Size {
  claim result == @ahead().size

  @ready() + @gaps.remaining()
}

inline fn Cursor.ready(self) -> Size { @gaps.position - @position }

// Where the value at a position is in the block, if it's ready.
inline fn Cursor.lane_at(self, position: Size) -> masks.Lane32 {
  (position - @gaps.position).floor_mod(blocks.value_count)
}

inline fn Cursor.lane(self) -> masks.Lane32 { @lane_at(@position) }

// Passes some of the next `count` values, without decoding them, if they're at most `highest`.
fn Cursor.pass_blocks(edit self, count: Size, highest: u32) {
  require @ready() == 0, count <= @remaining(), @block[last_lane] <= highest
  claim @ready() == 0 and @position <= old @position + count
  claim @has_only_passed_below(highest + 1, old self)

  start = @block[last_lane]
  spec before = @gaps
  @block[last_lane] = start + @gaps.add_up_blocks(count, highest - start)
  proof totals_split(start, before.ahead(), @gaps.position - @position)
  @position = @gaps.position
}

// Decodes more values once the block is used up. Returns false if the list has ended.
fn Cursor.refill(edit self) -> Bool {
  require @ready() == 0
  claim result == (@ready() > 0) and result == (@remaining() > 0)
  claim @position == old @position and @ahead() == (old self).ahead()

  start = @block[last_lane]
  lane = blocks.value_count - @gaps.rest_of_block()
  proof @splits(blocks.value_count - lane)
  _ = @gaps.read(edit @block[lane..])
  _ = add_up(start, edit @block[lane..])
  @ready() > 0
}

// Returns the next value without passing it.
inline fn Cursor.peek(edit self) -> u32? {
  claim @position == old @position and @ahead() == (old self).ahead()
  claim result == @ahead().first() and (result is none) == (@ready() == 0)

  if @ready() == 0 and not @refill() { return none }
  @block[@lane()]
}

pub Cursor is Iterator {
  inline fn next(edit self) -> u32? {
    claim never allocates
    claim (result is none) == ((old self).remaining() == 0)
    claim @position == old @position + min(1, (old self).remaining())
    claim @remaining() == max(0, (old self).remaining() - 1)
    claim result == (old self).ahead().first()
    claim @ahead() == (old self).ahead()[min(1, (old self).remaining())..]

    if @ready() == 0 and not @refill() { return none }
    @next_ready()
  }
}

// As in a plain cursor, this isn't inline so that an importer needn't prove its guard again.
fn Cursor.next_ready(edit self) -> u32 {
  require @ready() > 0
  claim @position == old @position + 1 and @remaining() == (old self).remaining() - 1
  claim result == (old self).ahead()[0] and @ahead() == (old self).ahead()[1..]

  value = @block[@lane()]
  @position += 1
  value
}

// Has the same effect as calling next that many times. Returns how many values it passed, which is
// fewer only if the list ended.
pub fn Cursor.skip(edit self, count: Size) -> ignorable Size {
  claim never allocates
  claim result == min(count, (old self).remaining())
  claim @position == old @position + result and @remaining() == (old self).remaining() - result
  claim @ahead() == (old self).ahead()[result..]

  skipped = min(count, @remaining())
  end = @position + skipped
  while @position + @ready() < end {
    decreases end - @gaps.position
    invariant old @position <= @position <= end <= @position + @remaining()
    invariant @ahead() == (old self).ahead()[@position - old @position..]

    @position = @gaps.position
    @pass_blocks(end - @position, u32.max_value())
    _ = @refill()
  }

  @position = end
  skipped
}

// Skips, and returns the values that it passed, as a sorted list. It copies nothing, and takes no
// longer for being far into the list.
pub fn Cursor.next_slice(edit self, count: Size) -> View {
  claim never allocates
  claim result.size == min(count, (old self).remaining())
  claim @position == old @position + result.size
  claim @remaining() == (old self).remaining() - result.size
  claim result.items() + @ahead() == (old self).ahead()

  // The gaps of the values that are ready have been passed, but they're at most a block back.
  var gaps = @gaps.back_by(@ready())
  @slice_from_gaps(gaps.next_slice(count))
}

// Given the gaps of the next values, passes those values and returns them as a sorted list. It's
// how both `slice` and `next_slice` find the ends of a slice.
inline fn Cursor.slice_from_gaps(edit self, gaps: groupvarint.View) -> View {
  proved require gaps.size <= @remaining() and rises_by(@ahead()[..gaps.size], gaps.items())
  claim result.size == gaps.size and result.items() == (old self).ahead()[..gaps.size]
  claim @position == old @position + gaps.size and @ahead() == (old self).ahead()[gaps.size..]

  first_gap = gaps.get(0) else return View.empty(gaps)
  proof steps_add_up(@ahead()[..gaps.size], gaps.items())
  first = @peek() else never
  @skip(gaps.size - 1)
  last = @next() else never
  View { size: gaps.size, gaps, base: Int(first) - first_gap, total: last }
}

// Moves to the first value still ahead that's at or above the target, and returns it without
// passing it. If there's none, it goes to the end.
pub inline fn Cursor.seek(edit self, target: u32) -> u32? {
  claim never allocates
  claim @has_only_passed_below(target, old self)
  claim result == @ahead().first()
  claim if result is some(value) { value >= target }

  // Branches are quickest while every seek is this short. Otherwise they'd often be mispredicted.
  if @longer_seeks == 0 and @ready() > 1 {
    here = @block[@lane()]
    if here >= target { return here }
    after = @block[@lane_at(@position + 1)]
    if after >= target {
      @position += 1
      return after
    }
  }

  if (@ready() == 0 or @block[last_lane] < target) and not @refill_to(target) { return none }
  proof @rises()
  lane = max(@lane(), first_lane_reaching(@block, target))
  passed = lane - @lane()
  @longer_seeks = (@longer_seeks <<% 1) | u8(passed > 1)
  @position += passed
  @block[lane]
}

// Since `before`, the cursor hasn't moved back, or past any value that's at or above the target.
pub spec fn Cursor.has_only_passed_below(self, target: Int, before: Cursor) -> Bool {
  passed = @position - before.position
  0 <= passed <= before.ahead().size
    and @ahead() == before.ahead()[passed..]
    and every i in 0..passed { before.ahead()[i] < target }
}

// Passes values below the target until one that isn't is ready. Returns false if the list ends
// first.
fn Cursor.refill_to(edit self, target: u32) -> Bool {
  claim @has_only_passed_below(target, old self)
  claim if result { @ready() > 0 and @block[last_lane] >= target } else { @remaining() == 0 }

  while @ready() == 0 or @block[last_lane] < target {
    decreases @gaps.remaining()
    invariant @has_only_passed_below(target, old self)

    proof @rises()
    @position = @gaps.position

    // A target that's no further off than this block spans is likely to be in the next.
    last = @block[last_lane]
    if Int(target) - last > last - @block[0] { @pass_blocks(@remaining(), target - 1) }
    if not @refill() { return false }
  }

  true
}

simd fn first_lane_reaching(block: [u32; blocks.value_count], target: u32) -> masks.Lane32 {
  proved require block[last_lane] >= target
  claim block[result] >= target and every lane in 0..result { block[lane] < target }

  simd512.enable()
  masks.first_set_bit(masks.bitmask_x32(lane => block[lane] >= target))
}

// Puts the next values at the start of a buffer. Returns how many there were, which is less than
// the buffer's size only if the list ended.
pub fn Cursor.read(edit self, edit out: [u32]) -> Size {
  claim never allocates
  claim result == min(out.size, (old self).remaining())
  claim @position == old @position + result and @remaining() == (old self).remaining() - result
  claim out == (old self).ahead()[..result] + (old out)[result..]
  claim @ahead() == (old self).ahead()[result..]

  copied = min(out.size, @ready())
  out[..copied].copy_from(@block[@lane()..][..copied])
  @position += copied
  if copied == out.size { return copied }

  proof @splits(min(out.size - copied, @gaps.remaining()))
  decoded = @gaps.read(edit out[copied..])
  @block[last_lane] = add_up(@block[last_lane], edit out[copied..][..decoded])
  @position += decoded
  copied + decoded
}
