// The count of a vote, and what it decides.

pub type Votes = Int where 0 <= it <= 1_000_000, "Enter a number of votes, or 0."

pub data Tally { in_favor: Votes, against: Votes, abstaining: Votes }

pub fn Tally.total(self) -> Int { @in_favor + @against + @abstaining }

pub table Majority | label: Str {
  simple           | "Simple majority"
  two_thirds       | "Two-thirds majority"
}

// Abstentions count toward neither side.
pub fn Tally.adopts(self, majority: Majority) -> Bool {
  // Nothing is adopted on a tie, or with no vote in favor.
  claim if result { @in_favor > @against }

  match majority {
    :simple => @in_favor > @against
    :two_thirds => @in_favor > 0 and 3 * @in_favor >= 2 * (@in_favor + @against)
  }
}

expect Tally { in_favor: 3, against: 2, abstaining: 9 }.adopts(:simple)
expect not Tally { in_favor: 3, against: 3, abstaining: 0 }.adopts(:simple)
expect Tally { in_favor: 4, against: 2, abstaining: 9 }.adopts(:two_thirds)
expect not Tally { in_favor: 5, against: 3, abstaining: 0 }.adopts(:two_thirds)
