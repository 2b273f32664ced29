// The two stewards and their groups. Pilgrims are counted in hundreds until they're printed.
import ./road { Chariot, Heading, Post }

pub type Steward = you | rival

pub fn Steward.other(self) -> Steward {
  if self is :you { :rival } else { :you }
}

pub type Hundreds = Int where 1 <= it <= 20

pub const groups_each = 13
pub const group_count = 2 * groups_each

// Each steward has one group of each size, so a player can name a group by its size.
pub const group_sizes: [Hundreds; groups_each] = [2, 3, 4, 5, 6, 7, 8, 9, 10, 11, 12, 15, 20]

// A waiting group has a heading if it has walked since a chariot last rolled.
pub type Status = waiting(Heading?) | holding(Chariot) | retired

pub data Group { steward: Steward, hundreds: Hundreds, post: Post, status: Status }

// How many posts a group can walk in one move.
pub table pace(hundreds: Hundreds) -> Int {
  1..=5  => 3
  6..=10 => 2
  else   => 1
}

pub fn Group.is_waiting(self) -> Bool { @status is :waiting(_) }

pub fn Group.holds(self, chariot: Chariot) -> Bool { @status == :holding(chariot) }

pub fn Group.heading_to(self, post: Post) -> Heading {
  if post > @post { :onward } else { :back }
}

// The hundreds of pilgrims in those of the groups that are this steward's.
pub fn share(groups: [Group], steward: Steward) -> Int {
  groups.sum(group => if group.steward == steward { Int(group.hundreds) } else { 0 })
}
