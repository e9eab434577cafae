// Places in a script or a setup file, and the mistakes that are found there.

// Both are counted from 1.
pub data Place { line: Int, column: Int }

pub Place is Shown {
  fn text(self) -> Text { "{@line}:{@column}" }
}

pub data Mistake { place: Place, message: Text }

// An input file, with the name to call it by.
pub data Source { name: Text, text: Text }

pub fn Source.locate(self, place: Place) -> Text { "{@name}:{place}" }

// Lines end as they do for the tokenizer, at LF, CR LF or CR.
pub fn Source.lines(self) -> List<Text> {
  text = @text.trim_prefix("\u{feff}").replace("\r\n", "\n").replace("\r", "\n")
  text.split('\n').map(line => Text(line))
}

expect Source { name: "s", text: "a\r\nb\rc\nd" }.lines() == ["a", "b", "c", "d"]
