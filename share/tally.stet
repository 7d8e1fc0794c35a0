// The count of a vote, and what it decides.

pub type Votes = Int where 0 <= it <= 1_000_000, "Enter a number of votes, or 0."

pub data Tally { in_favor: Votes, against: Votes, abstaining: Votes }

pub fn Tally.total(self) -> Int { @in_favor + @against + @abstaining }

expect Tally { in_favor: 1, against: 2, abstaining: 4 }.total() == 7

pub table Direction | label: Str {
  in_favor          | "For"
  against           | "Against"
  abstaining        | "Abstaining"
}

pub table Method | label: Str {
  show_of_hands  | "By show of hands"
  by_name        | "By name"
}

pub table Majority | label: Str {
  simple           | "Simple majority"
  two_thirds       | "Two-thirds majority"
}

// This goes by the votes for and against, as a simple motion does. A two-thirds motion goes by its
// roll instead, in src/motions.stet, unless it's an old one.
pub fn Tally.adopts(self, majority: Majority) -> Bool {
  // Nothing is adopted on a tie, or with no vote in favor.
  claim if result { @in_favor > @against }

  // It takes more than half of the votes for and against, or else two for each one against.
  claim if majority is :simple { result == (2 * @in_favor > @in_favor + @against) }
  claim if majority is :two_thirds { result == (@in_favor >= max(1, 2 * @against)) }

  // No number of abstentions defeats a motion that has support and no opposition.
  claim if @in_favor > 0 and @against == 0 { result }

  match majority {
    :simple => @in_favor > @against
    :two_thirds => @in_favor > 0 and 3 * @in_favor >= 2 * (@in_favor + @against)
  }
}

expect Tally { in_favor: 3, against: 2, abstaining: 9 }.adopts(:simple)
expect not Tally { in_favor: 3, against: 3, abstaining: 0 }.adopts(:simple)
expect Tally { in_favor: 4, against: 2, abstaining: 9 }.adopts(:two_thirds)
expect not Tally { in_favor: 5, against: 3, abstaining: 0 }.adopts(:two_thirds)
expect not Tally { in_favor: 0, against: 0, abstaining: 9 }.adopts(:two_thirds)
