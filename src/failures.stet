// The ways that a command fails, apart from a plain `io.Error`.
import io

// The request or its input is wrong. Nothing was changed.
pub data Refused { reason: Text }

pub fn at_line(number: Int, reason: Str) -> Refused {
  Refused { reason: "line {number}: {reason}" }
}

// The store's files aren't as the engine left them.
pub data Damaged { reason: Text }

// The disk failed while an edit's log was being saved, so the edit may or may not be committed.
pub data InDoubt { cause: io.Error }

// The edit is committed, but its report couldn't be printed.
pub data ReportLost { cause: io.Error }
