// The parts of `State.rules` that are about motions by name.
part of state

fn casts_on_frozen_roll(before: State, after: State) -> Bool {
  after.votes.all_changes(before.votes, (key, _, _) => {
    before.meetings.get(key.0)?.stage == :in_session and after.holder_of(key) is not none
  })
}

// A vote also has to say truly which of them it came from.
fn casts_with_authority(before: State, after: State, account_id: Str, is_secretary: Bool) -> Bool {
  after.votes.all_changes(before.votes, (key, _, now) => {
    as_holder = before.is_open(key)
      and before.holder_of(key) is some(holder_id)
      and before.speaks_for(account_id, holder_id)

    match now?.source {
      none => as_holder or is_secretary
      some(:holder) => as_holder
      some(:secretary) | some(:instruction) => is_secretary
    }
  })
}

// Either side of the sum can change.
fn counts_its_votes(before: State, after: State) -> Bool {
  after.motions.all_changes(before.motions, (key, _, _) => after.has_true_count(key.0, key.1))
    and after.votes.all_changes(before.votes, (key, _, _) => after.has_true_count(key.0, key.1))
}

fn State.has_true_count(self, meeting_id: Str, motion_id: Str) -> Bool {
  @motions.read((meeting_id, motion_id), motion => {
    motion.wording.method is not :by_name
      or motion.tally is none
      or motion.tally == @add_up(meeting_id, motion_id)
  }) != false
}

fn gives_own_instructions(
  before: State,
  after: State,
  account_id: Str,
  is_secretary: Bool,
) -> Bool {
  after.instructions.all_changes(before.instructions, (key, _, now) => {
    (is_secretary or before.speaks_for(account_id, key.2))
      and (now is none or before.is_member(key.2))
  })
}

fn instructs_beforehand(before: State, after: State) -> Bool {
  after.instructions.all_changes(before.instructions, (key, _, _) => {
    not before.is_adjourned(key.0) and not before.has_opened(key) and not after.has_opened(key)
  })
}

fn drops_stale_instructions(before: State, after: State) -> Bool {
  after.motions.all_changes(before.motions, (key, was, now) => {
    was is none or now?.wording == was?.wording or after.instructions.count_under(key) == 0
  })
}

// A motion opens with each of those votes cast. No other vote is ever marked as instructed.
fn follows_instructions(before: State, after: State) -> Bool {
  opens_as_told = after.motions.all_changes(before.motions, (key, was, now) => {
    frozen = newly_frozen(was, now) else return true
    frozen.carriers.all((grower_id, _) => {
      told = after.instructed_vote((key.0, key.1, grower_id)) else return true
      after.votes.get((key.0, key.1, grower_id)) == told
    })
  })

  opens_as_told and after.votes.all_changes(before.votes, (key, _, now) => {
    told = after.instructed_vote(key) else return now?.source != :instruction
    now == told
  })
}

// Returns none unless the vote is carried on the frozen roll, and its grower gave an instruction.
fn State.instructed_vote(self, key: VoteKey) -> Vote? {
  direction = try @instructions.get(key)
  holder_id = try @holder_of(key)
  if holder_id == key.2 { none } else { Vote { direction, source: :instruction } }
}

// These use `read`, since `get` would copy the motion's roll for each vote.
fn State.holder_of(self, key: VoteKey) -> Text? {
  try @motions.read((key.0, key.1), motion => motion.holder_of(key.2))
}

fn State.has_opened(self, key: VoteKey) -> Bool {
  @motions.read((key.0, key.1), motion => motion.opening is not none) == true
}

fn State.is_open(self, key: VoteKey) -> Bool {
  @motions.read((key.0, key.1), motion => motion.opening is not none and motion.tally is none)
    == true
}

// ## The words that the claims use

pub spec fn revealed(saved: Private<Direction>) -> Direction? {
  saved.read(private_rows.read_as(saved.owner))
}

spec fn State.votes_going(self, meeting_id: Str, motion_id: Str, direction: Direction) -> Int {
  @votes.all()
    .under((meeting_id, motion_id))
    .values()
    .count(vote => revealed(vote.direction) == direction)
}
