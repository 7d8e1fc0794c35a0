// Who is in the hall, and the roll that follows from that.
import server/backend { Staff, Tx, User }
import ./access
import ./growers
import ./journal
import ./roll { Move }
import ./sheet { Sheet }
import ./state { State }

export query roll(user: User, db: State, id: Text) -> Sheet {
  claim if succeeds { result.shows(db.roll_in_force(id)) }
  claim if succeeds { result.headcount == db.roll_in_force(id).headcount() }
  claim if succeeds and db.is_valid() { result.adds_up_to(db.roll_in_force(id).votes()) }

  viewer = access.viewer(db, user)
  Sheet(viewer.roll(db, id), viewer)
}

// Returns the votes that change hands. This isn't a toggle, so two secretaries who check in the
// same person don't undo each other.
export mutation set_present(
  _: Staff,
  edit db: State,
  edit tx: Tx,
  id: Text,
  grower_id: Text,
  is_present: Bool,
) -> List<Move> {
  spec is_member = (old db).growers.row(grower_id)?.is_member == true
  claim succeeds == (is_member and (old db).meetings.row(id)?.stage == :in_session)
  claim if succeeds {
    (db.attendance.row((id, grower_id)) is not none) == is_present
  }

  claim db.attendance.differs_only_at((old db).attendance, (id, grower_id))

  _ = access.meeting_in_session(db, id)
  name = growers.member(db, grower_id).details.name
  if db.attendance.has((id, grower_id)) == is_present { return [] }

  earlier = db.call_roll(id)
  if is_present {
    db.attendance.put((id, grower_id), tx.now)
  } else {
    db.attendance.remove((id, grower_id))
  }

  moves = db.call_roll(id).moves_since(earlier)
  journal.record(edit db, edit tx, id, if is_present { :arrived(name) } else { :left(name) }, moves)
  moves
}
