// The rules for instructions, and for the votes that they cast.
part of state

fn rules_for_instructions(
  before: State,
  after: State,
  edit tx: saved_state.Tx,
  is_secretary: Bool,
) {
  kept_own_instruction = tx.keeps_rule(
    "only a member or a secretary changes that member's instruction",
    gives_own_instructions(before, after, tx.user_id, is_secretary),
  )
  proved require kept_own_instruction

  kept_deadline = tx.keeps_rule(
    "an instruction changes only until its motion opens, or its meeting adjourns",
    instructs_beforehand(before, after),
  )
  proved require kept_deadline

  kept_wording = tx.keeps_rule(
    "an instruction doesn't outlast the wording that it was given on",
    drops_stale_instructions(before, after),
  )
  proved require kept_wording

  kept_instructions = tx.keeps_rule(
    "a carried vote goes as its grower instructed",
    follows_instructions(before, after),
  )
  proved require kept_instructions
}

fn gives_own_instructions(
  before: State,
  after: State,
  account_id: Str,
  is_secretary: Bool,
) -> Bool {
  after.instructions.all_changes(before.instructions, (key, _, now) => {
    (is_secretary or before.speaks_for(account_id, key.2))
      and (now is none or before.is_member(key.2))
  })
}

fn instructs_beforehand(before: State, after: State) -> Bool {
  after.instructions.all_changes(before.instructions, (key, _, _) => {
    not before.is_adjourned(key.0) and not before.has_opened(key) and not after.has_opened(key)
  })
}

fn drops_stale_instructions(before: State, after: State) -> Bool {
  after.motions.all_changes(before.motions, (key, was, now) => {
    was is none or now?.wording == was?.wording or after.instructions.count_under(key) == 0
  })
}

// A motion opens with each of those votes cast. No other vote is ever marked as instructed.
fn follows_instructions(before: State, after: State) -> Bool {
  opens_as_told = after.motions.all_changes(before.motions, (key, was, now) => {
    frozen = newly_frozen(was, now) else return true
    frozen.carriers.all((grower_id, _) => {
      told = after.instructed_vote((key.0, key.1, grower_id)) else return true
      after.votes.get((key.0, key.1, grower_id)) == told
    })
  })

  opens_as_told and after.votes.all_changes(before.votes, (key, _, now) => {
    told = after.instructed_vote(key) else return now?.source != :instruction
    now == told
  })
}

// Returns none unless the vote is carried on the frozen roll, and its grower gave an instruction.
fn State.instructed_vote(self, key: VoteKey) -> Vote? {
  direction = try @instructions.get(key)
  holder_id = try @holder_of(key)
  if holder_id == key.2 { none } else { Vote { direction, source: :instruction } }
}
