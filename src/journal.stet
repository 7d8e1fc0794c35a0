// What happened during a meeting, and which votes changed hands because of it.
import server/backend { Tx, User }
import ./access
import ./account
import ./roll { Move }
import ./state { Event, JournalEntry, State }

pub data Entry { key id: Text, at: Moment, recorded_by: Text, event: Event, moves: List<Move> }

// `next` is what to pass as `before` for the following page, if there is one.
pub data JournalPage { entries: List<Entry>, next: Text? }

const page_size = 50

// The newest entries come first.
export query page(user: User, db: State, id: Text, before: Text?) -> JournalPage {
  // An entry keeps the name that it was signed with, whatever happens to the register.
  claim if succeeds {
    every entry in result.entries {
      db.journal.row((id, entry.id)) is some(saved)
        and (saved.recorded_by is none or saved.recorded_by == entry.recorded_by)
    }
  }

  _ = access.viewer(db, user).meeting(db, id)
  found = db.journal.all()
    .under(id)
    .reversed()
    .page(before else "", page_size, (key, saved) => Entry {
      id: key.1,
      at: saved.at,
      recorded_by: saved.recorded_by else account.name_of(db, saved.account_id),
      event: saved.event,
      moves: saved.moves,
    })

  JournalPage { entries: found.items, next: found.next }
}

pub fn record(edit db: State, edit tx: Tx, meeting_id: Str, event: Event, moves: [Move] = []) {
  recorded_by = signature(db, tx.user_id)
  entry = JournalEntry { at: tx.now, account_id: tx.user_id, event, moves, recorded_by }
  db.journal.insert((meeting_id, tx.new_id()), entry)
}

pub fn record_in_every_session(edit db: State, edit tx: Tx, event: Event) {
  claim identical(db, State { ..old db, journal: db.journal })
  claim adds_only_signed(old db, db, (old tx).user_id)
  claim every id in (old db).meetings_in_session() { state.has_gained(old db, db, id, event) }

  for meeting_id in db.meetings_in_session() {
    invariant adds_only_signed(old db, db, tx.user_id)

    record(edit db, edit tx, meeting_id, event)
  }
}

pub fn last_opening(db: State, meeting_id: Str) -> JournalEntry? {
  for row in db.journal.all().under(meeting_id).reversed() {
    entry = row.value()
    if entry.event is :motion_opened(_) { return entry }
  }

  none
}

fn signature(db: State, account_id: Str) -> Text {
  (_, grower) =
    db.growers.find(it => it.account, account_id) else return account.name_of(db, account_id)
  grower.details.name
}

// ## The words that the claims use

// Each entry is as it was, or is a new one that this account has signed at a meeting in session.
spec fn adds_only_signed(before: State, after: State, account_id: Str) -> Bool {
  every key: (Text, Text) {
    identical(after.journal.row(key), before.journal.row(key))
      or (before.journal.row(key) is none
        and before.meetings.row(key.0)?.stage == :in_session
        and after.journal.row(key)?.recorded_by == signature(before, account_id))
  }
}
