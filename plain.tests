// The format written out slowly, for the tests to compare against. It calls none of the package.
import random

// A value's bytes, lowest first, without the zeros on top.
pub fn bytes_of(value: u32) -> List<u8> {
  var bytes: List<u8> = [u8(value % 256)], rest = value / 256
  while rest > 0 {
    bytes.push(u8(rest % 256))
    rest /= 256
  }

  bytes
}

pub fn data(values: [u32]) -> List<u8> { values.flat_map(value => bytes_of(value)) }

pub fn control(values: [u32]) -> List<u8> {
  values.chunks(4).map(group => {
    var byte = 0
    for value in reverse group { byte = 4 * byte + bytes_of(value).size - 1 }
    u8(byte)
  })
}

// The shortest LEB128.
pub fn number(whole: Int) -> List<u8> {
  var bytes = List<u8>(), rest = whole
  while rest >= 128 {
    bytes.push(u8(128 + rest % 128))
    rest /= 128
  }

  bytes + [u8(rest)]
}

pub fn encode(values: [u32]) -> List<u8> { number(values.size) + control(values) + data(values) }

pub fn frame(values: [u32]) -> List<u8> { number(encode(values).size) + encode(values) }

// Reads values for as long as both streams last. They're valid only if encoding those values gives
// them back exactly.
pub fn decode(count: Int, control_bytes: [u8], data_bytes: [u8]) -> List<u32>? {
  var values = List<u32>(), offset = 0
  for i in 0..count {
    length = Int(try control_bytes.get(i / 4)) / 4.pow(i % 4) % 4 + 1
    var value = 0
    for byte in reverse try data_bytes.slice(offset, offset + length) { value = 256 * value + byte }
    values.push(u32(value))
    offset += length
  }

  if values.size != count or control(values) != control_bytes or data(values) != data_bytes {
    return none
  }

  values
}

// Generated lists are short and their numbers small, so this makes values of every length. The seed
// also picks the longest, since runs of short values leave vector code the least room to overshoot.
pub fn sample(seed: Int, count: Size) -> List<u32> {
  var rng = random.new(seed)
  longest = 4 - seed.floor_mod(4)
  List.filled_by(count, _ => {
    length = 1 + rng.below(longest)
    low = if length == 1 { 0 } else { 256.pow(length - 1) }
    high = 256.pow(length) - 1
    u32(match rng.below(4) {
      0 => low
      1 => high
      else => low + rng.below(high - low + 1)
    })
  })
}

// 1,024 values whose groups have each of the 256 control bytes in turn, and no two bytes alike.
pub fn every_group() -> List<u32> {
  List.filled_by(1024, i => {
    length = i / 4 / 4.pow(i % 4) % 4 + 1
    u32((0x8483_8281 + 0x1010_1010 * (i % 4)) % 256.pow(length))
  })
}

expect control(every_group()) == List.filled_by(256, i => u8(i))

// A sorted list's first value, and then each value less the one before.
pub fn gaps(values: [u32]) -> List<u32> {
  List.filled_by(values.size, i => if i == 0 { values[0] } else { values[i] - values[i - 1] })
}

// The position of the first value that's less than the one before it.
pub fn first_fall(values: [u32]) -> Int? {
  for i in 1..values.size {
    if values[i] < values[i - 1] { return i }
  }

  none
}

// Sorted values. The seed picks how wide most of the gaps are, from nearly all repeats up to three
// bytes, and a few have any length. A gap that wouldn't fit is left out, as a repeat.
pub fn sorted_sample(seed: Int, count: Size) -> List<u32> {
  var rng = random.new(seed), value = 0
  widest = [2, 256, 1000, 200_000][seed.floor_mod(4)]
  List.filled_by(count, _ => {
    gap = rng.below(if rng.below(100) == 0 { 256.pow(rng.between(1, 4)) } else { widest })
    if value + gap <= u32.max_value() { value += gap }
    u32(value)
  })
}

// Each of the first list's values, for as long as the second has one left to pair it with.
pub fn intersect(first: [u32], second: [u32]) -> List<u32> {
  var unpaired = second.list(), common = List<u32>()
  for value in first {
    _ = unpaired.remove(unpaired.find(value) else continue)
    common.push(value)
  }

  common
}

// The offset added to each value, or none if one of them would then not be a u32.
pub fn shift(values: [u32], offset: Int) -> List<u32>? {
  var shifted = List<u32>()
  for value in values { shifted.push(try u32.of(try offset.checked_add(value))) }
  shifted
}
