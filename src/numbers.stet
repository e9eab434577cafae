// The numbers of scripts and setup files. They're decimal, so that 0.1 + 0.2 is 0.3, and a dose
// that comes to exactly its budget isn't pushed over it by a rounding error.

pub type Number = Decimal(6)

pub fn show(number: Number) -> Text { number.text().without_trailing_zeros() }

expect show(1.5) == "1.5"
expect show(-60) == "-60"
expect show(0) == "0"
