// Which account speaks for which grower. Anyone can create an account under any name, so it's the
// secretary who says whose it is.
import calls
import server/backend { After, Staff, Tx }
import server/members
import server/password_reset
import ./account_mail
import ./growers
import ./journal
import ./state { database, Event, State }

export mutation link(_: Staff, edit db: State, edit tx: Tx, account_id: Text, grower_id: Text) {
  save_link(edit db, edit tx, account_id, grower_id)
}

// This names both sides, so that a screen that's out of date can't undo a newer link.
export mutation unlink(_: Staff, edit db: State, edit tx: Tx, account_id: Text, grower_id: Text) {
  if growers.saved(db, grower_id).account_id == account_id {
    forget_account(edit db, edit tx, account_id)
  }
}

// Makes an account that's already linked, and mails the grower a link to choose its password.
export mutation invite(_: Staff, grower_id: Text, email: Text) -> After<GrowerInvitation, ()> {
  account_mail.check_can_send()
  After(GrowerInvitation { grower_id, email })
}

data GrowerInvitation { grower_id: Text, email: Text }

GrowerInvitation is backend.Change {
  fn save(self, staff: Staff, edit db: State, edit tx: Tx) {
    grower = growers.saved(db, @grower_id)
    account = password_reset.invite(edit tx, @email, members.as_staff(staff), database)
    db.names.put(account.id, grower.details.name)
    save_link(edit db, edit tx, account.id, @grower_id)
  }
}

fn save_link(edit db: State, edit tx: Tx, account_id: Str, grower_id: Str) {
  var grower = growers.saved(db, grower_id)
  if grower.account_id == account_id { return }
  if not db.names.has(account_id) { fail calls.not_found("That account no longer exists.") }
  if grower.account_id is not none {
    fail calls.invalid("{grower.details.name} already has an account.")
  }

  if db.growers.find(it => it.account, account_id) is some((_, other)) {
    fail calls.invalid("That account already speaks for {other.details.name}.")
  }

  record_change(edit db, edit tx, account_id, :account_linked(grower.details.name))
  grower.account_id = Text(account_id)
  db.growers.put(grower_id, grower)
}

pub fn forget_account(edit db: State, edit tx: Tx, account_id: Str) {
  (id, grower) = db.growers.find(it => it.account, account_id) else return
  record_change(edit db, edit tx, account_id, :account_unlinked(grower.details.name))
  db.growers.put(id, state.Grower { ..grower, account_id: none })
}

// A link decides who casts a grower's votes and signs as them, so each meeting in session is told.
// A secretary's own can't change then, or they could sign that very entry as someone else.
fn record_change(edit db: State, edit tx: Tx, account_id: Str, event: Event) {
  if account_id == tx.user_id and db.has_meeting_in_session() {
    fail calls.invalid("Nobody can link or unlink their own account while a meeting is in session.")
  }

  journal.record_in_every_session(edit db, edit tx, event)
}
