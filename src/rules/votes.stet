// The rules for the votes on a motion by name.
part of state

fn rules_for_votes(before: State, after: State, edit tx: saved_state.Tx, is_secretary: Bool) {
  kept_voters = tx.keeps_rule(
    "a vote by name is cast in session, for someone on the frozen roll",
    casts_on_frozen_roll(before, after),
  )
  proved require kept_voters

  kept_holder = tx.keeps_rule(
    "a vote is cast by its holder while the motion is open, or by a secretary",
    casts_with_authority(before, after, tx.user_id, is_secretary),
  )
  proved require kept_holder

  kept_sum = tx.keeps_rule(
    "the count of a motion by name is the sum of its votes",
    counts_its_votes(before, after),
  )
  proved require kept_sum
}

fn casts_on_frozen_roll(before: State, after: State) -> Bool {
  after.votes.all_changes(before.votes, (key, _, _) => {
    before.meetings.get(key.0)?.stage == :in_session and after.holder_of(key) is not none
  })
}

// A vote also has to say truly which of them it came from.
fn casts_with_authority(before: State, after: State, account_id: Str, is_secretary: Bool) -> Bool {
  after.votes.all_changes(before.votes, (key, _, now) => {
    as_holder = before.is_open(key)
      and before.holder_of(key) is some(holder_id)
      and before.speaks_for(account_id, holder_id)

    match now?.source {
      none => as_holder or is_secretary
      some(:holder) => as_holder
      some(:secretary) | some(:instruction) => is_secretary
    }
  })
}

// Either side of the sum can change.
fn counts_its_votes(before: State, after: State) -> Bool {
  after.motions.all_changes(before.motions, (key, _, _) => after.has_true_count(key.0, key.1))
    and after.votes.all_changes(before.votes, (key, _, _) => after.has_true_count(key.0, key.1))
}

fn State.has_true_count(self, meeting_id: Str, motion_id: Str) -> Bool {
  @motions.read((meeting_id, motion_id), motion => {
    motion.wording.method is not :by_name
      or motion.tally is none
      or motion.tally == @add_up(meeting_id, motion_id)
  }) != false
}
