// Accounts for a search's work, so that the search of a stopped script can be limited.

// How much more a search may do. Testing one shot against one cell is a unit of effort.
pub type Effort = unlimited | left(Size) | used_up

// Copying or tallying a shot takes about as long as this many tests, and a new footprint adds more.
pub const effort_per_shot = 4
pub const effort_per_footprint = 16

// Splitting a cell takes about as long as this many tests, beside those of its shots.
pub const effort_per_split = 8

pub spec fn Effort.amount(self) -> Int {
  if self is :left(left) { left } else { 0 }
}

pub spec fn Effort.has_paid(self, work: Int, earlier: Effort) -> Bool {
  earlier is :unlimited or work <= earlier.amount() - @amount()
}

// Effort never comes back, and only a limited one runs out.
pub spec fn Effort.follows(self, earlier: Effort) -> Bool {
  match earlier {
    :unlimited | :used_up => self == earlier
    :left(before) => self is :used_up or (self is :left(now) and now <= before)
  }
}

// Returns false if there isn't that much left.
pub fn Effort.spend(edit self, amount: Int) -> Bool {
  if self is :unlimited { return true }
  self = if self is :left(left) and left >= amount { :left(left - amount) } else { :used_up }
  self is not :used_up
}
