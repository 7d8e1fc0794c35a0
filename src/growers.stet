// The register of growers. Each has one vote, whether or not they have an account.
import calls { Edit }
import fields
import extra/text_order
import server/backend { Staff, Tx, User }
import ./access
import ./instructions
import ./pasted
import ./spelling
import ./state { GrowerDetails, State }

pub data Grower { key id: Text, details: GrowerDetails, has_account: Bool, is_member: Bool }

pub Grower is fields.Fields

export query list(user: User, db: State) -> List<Grower> {
  _ = access.viewer(db, user)
  var growers = db.growers.all().map(row => shown(row.key(), row.value()))
  text_order.sort_by(edit growers, grower => grower.details.name)
  growers
}

// The grower whom this account speaks for.
export query own_id(user: User, db: State) -> Text? { access.viewer(db, user).grower_id }

export mutation add(_: Staff, edit db: State, edit tx: Tx, details: GrowerDetails) -> Text {
  enroll(edit db, edit tx, details)
}

// Each row is a name, and then any estate. One bad row stops them all.
export mutation add_pasted(_: Staff, edit db: State, edit tx: Tx, lines: Text) {
  for row in pasted.rows(lines) {
    invariant every id: Text {
      db.growers.row(id)?.account_id == (old db).growers.row(id)?.account_id
    }

    cells = row.cells else fail calls.invalid(
      "Line {row.line} has a quote that isn't closed, or more text after a closing quote."
    )

    details = details_in(cells) else fail calls.invalid(
      "Line {row.line} should be a name, with or without one estate after it."
    )

    _ = enroll(edit db, edit tx, details) catch refusal {
      fail calls.invalid("Line {row.line} can't be added. {refusal.message}")
    }
  }
}

export mutation update(
  _: Staff,
  edit db: State,
  id: Text,
  details: Edit<GrowerDetails>,
) -> GrowerDetails {
  grower = saved(db, id)
  edited = details.over(grower.details)

  // An earlier release saved some that would now be refused, and those may stay as they are.
  if edited.name != grower.details.name { check_new_name(db, edited.name, id) }
  if edited.estate != grower.details.estate { check_is_one_line(edited.estate) }
  db.growers.put(id, state.Grower { ..grower, details: edited })
  edited
}

// This waits until no meeting is in session, so that nobody reaches a quorum by shortening the
// register.
export mutation end_membership(_: Staff, edit db: State, id: Text) {
  grower = saved(db, id)
  if db.has_meeting_in_session() {
    fail calls.invalid("A membership can't be ended while a meeting is in session.")
  }

  for meeting_id in db.meetings.all().keys() {
    if db.meetings.get(meeting_id)?.stage == :planned { db.requests.remove((meeting_id, id)) }
  }

  instructions.withdraw_all(edit db, id)
  db.growers.put(id, state.Grower { ..grower, is_member: false })
}

export mutation restore_membership(_: Staff, edit db: State, id: Text) {
  db.growers.put(id, state.Grower { ..saved(db, id), is_member: true })
}

pub fn member(db: State, id: Str) -> state.Grower {
  grower = saved(db, id)
  if not grower.is_member {
    fail calls.invalid("{grower.details.name} is no longer a member.")
  }

  grower
}

pub fn saved(db: State, id: Str) -> state.Grower {
  db.growers.get(id) else fail calls.not_found("That grower isn't on the register.")
}

// An adjourned meeting keeps the names on its last roll. Anyone else goes by their present name.
pub fn name_at(db: State, meeting_id: Str, id: Str) -> Text {
  claim if succeeds { db.is_name_on_record(meeting_id, id, result) }

  recorded = db.meetings.read(meeting_id, meeting => meeting.last_roll?.names.get(id))
  if recorded is some(some(name)) { name } else { saved(db, id).details.name }
}

fn shown(id: Str, grower: state.Grower) -> Grower {
  Grower {
    id,
    details: grower.details,
    has_account: grower.account_id is not none,
    is_member: grower.is_member,
  }
}

fn enroll(edit db: State, edit tx: Tx, details: GrowerDetails) -> Text {
  id = tx.new_id()
  check_new_name(db, details.name, id)
  check_is_one_line(details.estate)
  db.growers.insert(id, state.Grower { details })
  id
}

fn details_in(cells: [Text]) -> GrowerDetails? {
  // A third column might be a phone number, which shouldn't be shown to everyone.
  if any at in 2..cells.size { not cells[at].is_empty() } { return none }
  GrowerDetails {
    name: try state.UserName.of(cells[0]),
    estate: try state.Place.of(cells.get(1) else ""),
  }
}

fn check_is_one_line(text: Str) {
  if not spelling.is_one_line(text) {
    fail calls.invalid("A name or an estate can't have a line break.")
  }
}

// A roll lists people by name, so two growers can't share one.
fn check_new_name(db: State, name: Str, grower_id: Str) {
  check_is_one_line(name)
  for holder in db.growers.all_with_key(it => it.name, spelling.as_read(name)) {
    if holder.key() == grower_id { continue }
    taken = holder.value().details.name
    fail calls.invalid(
      "{taken} is already on the register. For a namesake, add “fils” or a middle name."
    )
  }
}
