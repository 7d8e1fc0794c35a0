// The rules for opening and counting any motion. share/tally.stet says what adopts one.
part of state

fn rules_for_motions(before: State, after: State, edit tx: saved_state.Tx) {
  kept_voting =
    tx.keeps_rule("a motion is opened and counted only in session", votes_in_session(before, after))
  proved require kept_voting

  kept_frozen =
    tx.keeps_rule("an opened motion keeps its roll and its wording", stays_frozen(before, after))
  proved require kept_frozen

  kept_sound =
    tx.keeps_rule("a motion opens on a sound roll that has a quorum", opens_soundly(before, after))
  proved require kept_sound

  kept_hall =
    tx.keeps_rule("a motion's roll is the hall's as it opens", matches_hall(before, after))
  proved require kept_hall

  kept_two_thirds = tx.keeps_rule(
    "a two-thirds motion opens needing two thirds of its whole roll",
    needs_whole_roll(before, after),
  )
  proved require kept_two_thirds

  kept_closed = tx.keeps_rule("a counted motion stays closed", stays_closed(before, after))
  proved require kept_closed
}

fn votes_in_session(before: State, after: State) -> Bool {
  after.motions.all_changes(before.motions, (key, _, now) => {
    now?.opening is none or before.meetings.get(key.0)?.stage == :in_session
  })
}

fn stays_frozen(before: State, after: State) -> Bool {
  after.motions.all_changes(before.motions, (_, was, now) => {
    earlier = was else return true
    if earlier.opening is none { return true }
    now is some(later) and later.opening == earlier.opening and later.wording == earlier.wording
  })
}

fn opens_soundly(before: State, after: State) -> Bool {
  after.motions.all_changes(before.motions, (_, was, now) => {
    frozen = newly_frozen(was, now) else return true
    frozen.is_sound() and frozen.has_quorum()
  })
}

fn matches_hall(before: State, after: State) -> Bool {
  after.motions.all_changes(before.motions, (key, was, now) => {
    frozen = newly_frozen(was, now) else return true
    after.meetings.has(key.0) and frozen == after.call_roll(key.0)
  })
}

fn needs_whole_roll(before: State, after: State) -> Bool {
  after.motions.all_changes(before.motions, (_, was, now) => {
    newly_frozen(was, now) is none
      or now?.wording.majority == :simple
      or now?.opening?.two_thirds_of == :whole_roll
  })
}

fn stays_closed(before: State, after: State) -> Bool {
  after.motions.all_changes(
    before.motions,
    (_, was, now) => was?.tally is none or now?.tally is not none,
  )
}

// Returns the motion's roll if this change is what opens it.
fn newly_frozen(was: Motion?, now: Motion?) -> Roll? {
  if was?.opening is not none { return none }
  now?.opening?.roll
}
