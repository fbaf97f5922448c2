// Follows a plain or a sorted cursor through a list of moves, beside a list of its values.
//
// It imports neither kind, since `stet prove` would then take this file for a program that calls
// none of the package, and warn of claims that it couldn't check. So each kind's tests wrap their
// cursor.

// `seek_near` aims at the value that many places ahead, or at one less or more.
pub type Move = next | skip(u8) | read(u8) | next_slice(u8) | seek(u32) | seek_near(u8, Nudge)
pub type Nudge = Int where -1 <= it <= 1

// What the moves need of either kind of cursor. Only a sorted one is given seeks.
pub trait Moving {
  behind_and_ahead(self) -> (Size, Size)
  next(edit self) -> u32?
  skip(edit self, count: Size) -> Size
  read(edit self, edit out: [u32]) -> Size
  expect_next_slice(edit self, count: Size, values: [u32])

  // Returns how many values it should have passed.
  expect_seeks(edit self, _ahead: [u32], _target: u32) -> Size { panic("this cursor can't seek") }
}

pub fn expect_follows(take start: any Moving, values: [u32], moves: [Move]) {
  var cursor = start, rest = values
  for move in moves {
    match move {
      :next => {
        expect cursor.next() == rest.first()
        rest = rest[min(1, rest.size)..]
      }
      :skip(count) => {
        passed = rest.first_items(count)
        expect cursor.skip(count) == passed.size
        rest = rest[passed.size..]
      }
      :read(count) => {
        passed = rest.first_items(count)
        var buffer = List.filled(count, u32(42))
        expect cursor.read(edit buffer) == passed.size
        expect buffer == passed.list() + List.filled(count - passed.size, u32(42))
        rest = rest[passed.size..]
      }
      :next_slice(count) => {
        passed = rest.first_items(count)
        cursor.expect_next_slice(count, passed)
        rest = rest[passed.size..]
      }
      :seek(target) => rest = rest[cursor.expect_seeks(rest, target)..]
      :seek_near(distance, nudge) => if rest.get(distance) is some(value) {
        rest = rest[cursor.expect_seeks(rest, u32.of(Int(value) + nudge) else value)..]
      }
    }

    expect cursor.behind_and_ahead() == (values.size - rest.size, rest.size)
  }

  for value in rest { expect cursor.next() == value }
  expect cursor.next() is none
}
