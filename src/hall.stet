// Who is in the hall, and the roll that follows from that.
import calls
import server/backend { Staff, Tx, User }
import ./access
import ./growers
import ./sheet { Sheet }
import ./state { State }

export query roll(user: User, db: State, id: Text) -> Sheet {
  viewer = access.viewer(db, user)
  Sheet(viewer.roll(db, id), viewer)
}

// This isn't a toggle, so two secretaries who check in the same person don't undo each other.
export mutation set_present(
  _: Staff,
  edit db: State,
  edit tx: Tx,
  id: Text,
  grower_id: Text,
  is_present: Bool,
) {
  _ = access.meeting_in_session(db, id)
  _ = growers.saved(db, grower_id)
  if db.attendance.has((id, grower_id)) == is_present { return }

  if is_present {
    db.attendance.put((id, grower_id), tx.now)
  } else {
    db.attendance.remove((id, grower_id))
  }
}
