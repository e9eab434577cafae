// Places in a script or a setup file, and the mistakes that are found there.

// Both are counted from 1.
pub data Place { line: Int, column: Int }

pub Place is Shown {
  fn text(self) -> Text { "{@line}:{@column}" }
}

pub data Mistake { place: Place, message: Text }
