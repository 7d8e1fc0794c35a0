// The rules for the journal. One more is in records.stet: an adjourned meeting's never changes.
part of state

fn rules_for_journal(before: State, after: State, edit tx: saved_state.Tx, is_secretary: Bool) {
  kept_journal = tx.keeps_rule(
    "the journal is only ever added to",
    after.journal.all_old_rows(before.journal, _ => false),
  )
  proved require kept_journal

  kept_journal_short = tx.keeps_rule(
    "a grower can't fill or forge the journal",
    is_secretary or spares_journal(before, after, tx.user_id),
  )
  proved require kept_journal_short

  kept_signature = tx.keeps_rule(
    "a linked account signs the journal with its grower's name",
    signs_as_grower(before, after, tx.user_id),
  )
  proved require kept_signature

  kept_links = tx.keeps_rule(
    "a link that changes is in the journal of every meeting in session",
    journals_links(before, after),
  )
  proved require kept_links
}

// A change adds at most one entry, in the caller's name and about a request. After 20 of those it
// has to use up a request, so they can't go on without a secretary.
fn spares_journal(before: State, after: State, account_id: Str) -> Bool {
  is_withdrawal = after.requests.size() < before.requests.size()
  has_own_entries = after.journal.all_changes(before.journal, (key, _, now) => {
    now is some(entry)
      and entry.account_id == account_id
      and entry.event is :request_changed(_)
      and (is_withdrawal or before.moves_made(key.0, account_id) < 20)
  })

  has_own_entries and after.journal.size() <= before.journal.size() + 1
}

// Anyone can give their account any name, but only a secretary writes the register.
fn signs_as_grower(before: State, after: State, account_id: Str) -> Bool {
  (_, grower) = before.growers.find(it => it.account, account_id) else return true
  after.journal.all_changes(before.journal, (_, _, now) => now?.recorded_by == grower.details.name)
}

// Swapping one account for another takes both entries.
fn journals_links(before: State, after: State) -> Bool {
  after.growers.all_changes(before.growers, (_, was, now) => {
    if was?.account_id == now?.account_id { return true }
    if was is some(earlier) and earlier.account_id is not none {
      if not tells_every_session(before, after, :account_unlinked(earlier.details.name)) {
        return false
      }
    }

    later = now else return true
    later.account_id is none
      or tells_every_session(before, after, :account_linked(later.details.name))
  })
}

fn tells_every_session(before: State, after: State, event: Event) -> Bool {
  claim result == every id in before.meetings_in_session() { has_gained(before, after, id, event) }

  before.meetings_in_session().all(id => tells_meeting(before, after, id, event))
}

fn tells_meeting(before: State, after: State, meeting_id: Str, event: Event) -> Bool {
  claim result == has_gained(before, after, meeting_id, event)

  after.journal.all().under(meeting_id).keys().any(key => {
    not before.journal.has(key) and after.journal.get(key)?.event == event
  })
}

// ## The words that the claims use

// The meeting's journal has an entry for this event that it didn't have before.
pub spec fn has_gained(before: State, after: State, meeting_id: Str, event: Event) -> Bool {
  any id: Text {
    before.journal.row((meeting_id, id)) is none
      and after.journal.row((meeting_id, id))?.event == event
  }
}
