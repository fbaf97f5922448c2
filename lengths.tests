test needed_for {
  0           => 1
  0xff        => 1
  0x100       => 2
  0xffff      => 2
  0x1_0000    => 3
  0xff_ffff   => 3
  0x100_0000  => 4
  0xffff_ffff => 4
}

test "lengths are read from the lowest bits first" {
  control: List<u8> = [0b11_10_01_00, 0b00_00_00_10]
  expect List.filled_by(5, position => get(control, position)) == [1, 2, 3, 4, 3]
}

test "every range adds up to its lengths, within a byte and across words" {
  control = List.filled_by(19, i => u8.wrap(i * 149 + 27))
  for start in 0..=4 * control.size {
    var expected = 0
    for end in start..=4 * control.size {
      expect total(control, start, end) == expected
      if end < 4 * control.size { expected += get(control, end) }
    }
  }
}

test "long ranges add up across rows, even when every length is the longest" {
  is_longest = each(true, false)
  control = List.filled_by(200, i => if is_longest { 0xff } else { u8.wrap(i * 149 + 27) })
  start = each(0..=4)
  var expected = 0
  for end in start..=4 * control.size {
    expect total(control, start, end) == expected
    if end < 4 * control.size { expected += get(control, end) }
  }
}
