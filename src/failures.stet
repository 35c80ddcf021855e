// The ways that a command fails, apart from a failing disk.

// The request or its input is wrong. Nothing was changed.
pub data Refused { reason: Text }

pub fn at_line(number: Int, reason: Str) -> Refused {
  Refused { reason: "line {number}: {reason}" }
}

// The store's files aren't as the engine left them.
pub data Damaged { reason: Text }
