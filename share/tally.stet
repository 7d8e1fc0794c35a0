// The count of a vote, and what it decides.

pub type Votes = Int where 0 <= it <= 1_000_000, "Enter a number of votes, or 0."

pub data Tally { in_favor: Votes, against: Votes, abstaining: Votes }

pub fn Tally.total(self) -> Int { @in_favor + @against + @abstaining }

expect Tally { in_favor: 1, against: 2, abstaining: 4 }.total() == 7

pub table Direction | label: Str {
  in_favor          | "For"
  against           | "Against"
  abstaining        | "Abstaining"
}

pub table Method | label: Str {
  show_of_hands  | "By show of hands"
  by_name        | "By name"
}

pub table Majority | label: Str {
  simple           | "Simple majority"
  two_thirds       | "Two-thirds majority"
}

// What a two-thirds majority is taken of. A motion now opens with `whole_roll`. `for_and_against`
// is the retired rule, which the motions that were opened under it keep.
pub type Base = for_and_against | whole_roll

// `on_roll` is the votes on the motion's frozen roll.
pub fn Tally.adopts(self, majority: Majority, base: Base, on_roll: Int) -> Bool {
  spec is_of_roll = majority is :two_thirds and base is :whole_roll

  // Nothing is adopted on a tie, or with no vote in favor. A saved count always fits its roll.
  claim if result and (not is_of_roll or @total() <= on_roll) { @in_favor > @against }

  // It takes more than half of the votes for and against, two thirds of the roll, or under the
  // retired rule two for each one against.
  claim if majority is :simple { result == (2 * @in_favor > @in_favor + @against) }
  claim if is_of_roll { result == (@in_favor > 0 and 3 * @in_favor >= 2 * on_roll) }
  claim if majority is :two_thirds and not is_of_roll {
    result == (@in_favor >= max(1, 2 * @against))
  }

  // Unless it goes by its roll, no number of abstentions defeats a motion that has support and no
  // opposition.
  claim if not is_of_roll and @in_favor > 0 and @against == 0 { result }

  match (majority, base) {
    (:simple, _) => @in_favor > @against
    (:two_thirds, :whole_roll) => @in_favor >= two_thirds(on_roll)
    (:two_thirds, :for_and_against) => @in_favor >= two_thirds(@in_favor + @against)
  }
}

// The votes in favor that a motion takes. Returns none if that depends on the votes against.
pub fn Majority.needed(self, base: Base, on_roll: Int) -> Int? {
  if self is :two_thirds and base is :whole_roll { two_thirds(on_roll) } else { none }
}

// Even two thirds of no votes takes one in favor.
fn two_thirds(votes: Int) -> Int { max(1, (2 * votes).ceil_div(3)) }

test "a simple majority is more for than against, whatever the roll" {
  base = each(Base.all)
  expect Tally { in_favor: 3, against: 2, abstaining: 9 }.adopts(:simple, base, 20)
  expect not Tally { in_favor: 3, against: 3, abstaining: 0 }.adopts(:simple, base, 6)
}

test "two thirds is of the whole roll, rounded up" {
  expect Majority.two_thirds.needed(:whole_roll, 7) == 5
  expect Tally { in_favor: 5, against: 2, abstaining: 0 }.adopts(:two_thirds, :whole_roll, 7)
  expect not Tally { in_favor: 4, against: 0, abstaining: 0 }.adopts(:two_thirds, :whole_roll, 7)
}

test "the retired two thirds is of the votes for and against" {
  retired = Base.for_and_against
  expect Tally { in_favor: 4, against: 2, abstaining: 9 }.adopts(:two_thirds, retired, 15)
  expect not Tally { in_favor: 5, against: 3, abstaining: 0 }.adopts(:two_thirds, retired, 8)
  expect not Tally { in_favor: 0, against: 0, abstaining: 9 }.adopts(:two_thirds, retired, 9)
}
