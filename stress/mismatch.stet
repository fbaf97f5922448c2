// How the stress programs stop at a wrong answer.

pub data Mismatch { what: Text }

pub fn ensure(holds: Bool, what: Str) {
  if not holds { fail Mismatch { what } }
}
