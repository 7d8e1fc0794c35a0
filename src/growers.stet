// The register of growers. Each has one vote, whether or not they have an account.
import calls { Edit }
import fields
import unicode
import extra/text_order
import server/backend { Staff, Tx, User }
import ./access
import ./instructions
import ./state { GrowerDetails, State }

pub data Grower { key id: Text, details: GrowerDetails, has_account: Bool, is_member: Bool }

pub Grower is fields.Fields

export query list(user: User, db: State) -> List<Grower> {
  _ = access.viewer(db, user)
  var growers = db.growers.all().map(row => shown(row.key(), row.value()))
  text_order.sort_by(edit growers, grower => grower.details.name)
  growers
}

// The grower whom this account speaks for.
export query own_id(user: User, db: State) -> Text? { access.viewer(db, user).grower_id }

export mutation add(_: Staff, edit db: State, edit tx: Tx, details: GrowerDetails) -> Text {
  id = tx.new_id()
  check_name_is_free(db, details.name, id)
  db.growers.insert(id, state.Grower { details })
  id
}

// Each line is a name, and then any estate after a tab or a semicolon. One bad line stops them all.
export mutation add_pasted(_: Staff, edit db: State, edit tx: Tx, lines: Text) {
  for index, line in lines.lines() {
    if line.is_blank() { continue }
    details = parse_line(line) else fail calls.invalid(
      "Line {index + 1} should be a name, with or without one estate after it."
    )

    id = tx.new_id()
    check_name_is_free(db, details.name, id)
    db.growers.insert(id, state.Grower { details })
  }
}

export mutation update(
  _: Staff,
  edit db: State,
  id: Text,
  details: Edit<GrowerDetails>,
) -> GrowerDetails {
  var grower = saved(db, id)
  grower.details = details.over(grower.details)
  check_name_is_free(db, grower.details.name, id)
  db.growers.put(id, grower)
  grower.details
}

// This waits until no meeting is in session, so that nobody reaches a quorum by shortening the
// register.
export mutation end_membership(_: Staff, edit db: State, id: Text) {
  grower = saved(db, id)
  if db.has_meeting_in_session() {
    fail calls.invalid("A membership can't be ended while a meeting is in session.")
  }

  for meeting_id in db.meetings.all().keys() {
    if db.meetings.get(meeting_id)?.stage == :planned { db.requests.remove((meeting_id, id)) }
  }

  instructions.withdraw_all(edit db, id)
  db.growers.put(id, state.Grower { ..grower, is_member: false })
}

export mutation restore_membership(_: Staff, edit db: State, id: Text) {
  db.growers.put(id, state.Grower { ..saved(db, id), is_member: true })
}

pub fn member(db: State, id: Str) -> state.Grower {
  grower = saved(db, id)
  if not grower.is_member {
    fail calls.invalid("{grower.details.name} is no longer a member.")
  }

  grower
}

pub fn saved(db: State, id: Str) -> state.Grower {
  db.growers.get(id) else fail calls.not_found("That grower isn't on the register.")
}

fn shown(id: Str, grower: state.Grower) -> Grower {
  Grower {
    id,
    details: grower.details,
    has_account: grower.account_id is not none,
    is_member: grower.is_member,
  }
}

fn parse_line(line: Str) -> GrowerDetails? {
  cells = unicode.split_where(line, c => c is '\t' | ';').map(cell => Text(unicode.trim(cell)))

  // A third column might be a phone number, which shouldn't be shown to everyone.
  if any at in 2..cells.size { not cells[at].is_empty() } { return none }
  GrowerDetails {
    name: try state.UserName.of(cells[0]),
    estate: try state.Place.of(cells.get(1) else ""),
  }
}

// A roll lists people by name, so two growers can't share one.
fn check_name_is_free(db: State, name: Str, grower_id: Str) {
  for holder in db.growers.all_with_key(it => it.name, state.as_read(name)) {
    if holder.key() == grower_id { continue }
    taken = holder.value().details.name
    fail calls.invalid(
      "{taken} is already on the register. For a namesake, add “fils” or a middle name."
    )
  }
}
