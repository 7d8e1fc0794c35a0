// What the cooperative's statutes lay down for a meeting.

// How many proxies one person may carry, besides their own vote.
pub type CarryingLimit = Int where 1 <= it <= 20, "Choose a limit from 1 to 20."

pub table Quorum | label: Str                    | numerator: u8 | denominator: u8 {
  quarter        | "A quarter of the members"    | 1             | 4
  third          | "A third of the members"      | 1             | 3
  half           | "Half of the members"         | 1             | 2
  two_thirds     | "Two thirds of the members"   | 2             | 3
  second_call    | "Whoever comes (second call)" | 0             | 1
}

pub data Terms { limit: CarryingLimit = 2, quorum: Quorum = :third }

// The fewest votes that make a quorum. Even a second call needs somebody in the hall.
pub fn Quorum.needed(self, members: Size) -> Int {
  claim result >= 1 and is_enough(self, result, members)
  claim result == 1 or not is_enough(self, result - 1, members)

  max(1, (members * @numerator).ceil_div(@denominator))
}

spec fn is_enough(quorum: Quorum, votes: Int, members: Int) -> Bool {
  match quorum {
    :quarter => 4 * votes >= members
    :third => 3 * votes >= members
    :half => 2 * votes >= members
    :two_thirds => 3 * votes >= 2 * members
    :second_call => true
  }
}
