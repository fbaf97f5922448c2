// Follows a plain or a sorted cursor through a list of moves, beside a list of its values.
import ./groupvarint
import ./plain
import ./sorted

// `seek_near` aims at the value that many places ahead, or at one less or more.
pub type Move = next | skip(u8) | read(u8) | next_slice(u8) | seek(u32) | seek_near(u8, Nudge)
pub type Nudge = Int where -1 <= it <= 1

// What the moves need of either kind of cursor. Only a sorted one is given seeks.
trait Moving {
  behind_and_ahead(self) -> (Size, Size)
  skip(edit self, count: Size) -> Size
  read(edit self, edit out: [u32]) -> Size
  expect_next_slice(edit self, count: Size, values: [u32])
  seek(edit self, _target: u32) -> u32? { panic("this cursor can't seek") }
}

groupvarint.Cursor is Moving {
  fn behind_and_ahead(self) -> (Size, Size) { (@position, @remaining()) }
  fn skip(edit self, count: Size) -> Size { @skip(count) }
  fn read(edit self, edit out: [u32]) -> Size { @read(edit out) }
  fn expect_next_slice(edit self, count: Size, values: [u32]) {
    expect @next_slice(count).to_bytes() == plain.encode(values)
  }
}

sorted.Cursor is Moving {
  fn behind_and_ahead(self) -> (Size, Size) { (@position, @remaining()) }
  fn skip(edit self, count: Size) -> Size { @skip(count) }
  fn read(edit self, edit out: [u32]) -> Size { @read(edit out) }
  fn seek(edit self, target: u32) -> u32? { @seek(target) }
  fn expect_next_slice(edit self, count: Size, values: [u32]) {
    sorted.expect_holds(@next_slice(count), values)
  }
}

// Returns how many values the cursor should have passed.
pub fn expect_seeks<Cursor: Moving>(edit cursor: Cursor, ahead: [u32], target: u32) -> Size {
  passed = ahead.count(value => value < target)
  expect cursor.seek(target) == ahead.get(passed)
  passed
}

pub fn expect_cursor_follows<Cursor: Moving + Iterator of u32>(
  take start: Cursor,
  values: [u32],
  moves: [Move],
) {
  var cursor = start, rest = values
  for move in moves {
    match move {
      :next => {
        expect cursor.next() == rest.first()
        rest = rest[min(1, rest.size)..]
      }
      :skip(count) => {
        passed = rest.first_items(count)
        expect cursor.skip(count) == passed.size
        rest = rest[passed.size..]
      }
      :read(count) => {
        passed = rest.first_items(count)
        var buffer = List.filled(count, u32(42))
        expect cursor.read(edit buffer) == passed.size
        expect buffer == passed.list() + List.filled(count - passed.size, u32(42))
        rest = rest[passed.size..]
      }
      :next_slice(count) => {
        passed = rest.first_items(count)
        cursor.expect_next_slice(count, passed)
        rest = rest[passed.size..]
      }
      :seek(target) => rest = rest[expect_seeks(edit cursor, rest, target)..]
      :seek_near(distance, nudge) => if rest.get(distance) is some(value) {
        rest = rest[expect_seeks(edit cursor, rest, u32.of(Int(value) + nudge) else value)..]
      }
    }

    expect cursor.behind_and_ahead() == (values.size - rest.size, rest.size)
  }

  expect (take cursor).list() == rest
}
