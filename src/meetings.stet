// Planning a meeting, opening its doors and adjourning it.
import calls { Edit, Seen }
import time
import zone
import server/backend { Staff, Tx, User }
import ./access
import ./france
import ./journal
import ./motions
import ./state { MeetingDetails, Stage, State }

pub data Meeting { key id: Text, details: MeetingDetails, stage: Stage }

export query list(user: User, db: State) -> List<Meeting> {
  // The latest comes first.
  claim if succeeds {
    every at in 1..result.size {
      not starts_before(result[at - 1].details, result[at].details)
    }
  }

  _ = access.viewer(db, user)
  meetings = db.meetings.all().map(row => shown(row.key(), row.value()))
  meetings.sorted_by(meeting => (meeting.details.day, meeting.details.starts_at)).reversed()
}

export query one(user: User, db: State, id: Text) -> Meeting {
  shown(id, access.viewer(db, user).meeting(db, id))
}

export mutation plan(_: Staff, edit db: State, edit tx: Tx, details: MeetingDetails) -> Text {
  check_not_past(details.day, tx.now)
  id = tx.new_id()
  db.meetings.insert(id, state.Meeting { details })
  id
}

export mutation update(
  _: Staff,
  edit db: State,
  edit tx: Tx,
  id: Text,
  details: Edit<MeetingDetails>,
) -> MeetingDetails {
  meeting = access.unfinished_meeting(db, id)
  edited = details.over(meeting.details)
  if meeting.stage is :in_session { check_as_announced(edited, meeting.details) }
  if edited.day != meeting.details.day { check_not_past(edited.day, tx.now) }
  db.meetings.put(id, state.Meeting { ..meeting, details: edited })
  edited
}

export mutation open_doors(_: Staff, edit db: State, edit tx: Tx, seen: Seen<Meeting>) {
  id = seen.value.id
  meeting = access.unfinished_meeting(db, id)
  if meeting.stage is :in_session { return }
  seen.check_unchanged(shown(id, meeting))
  check_is_today(meeting.details.day, tx.now)
  db.meetings.put(id, state.Meeting { details: meeting.details, stage: :in_session })
  journal.record(edit db, edit tx, id, :doors_opened)
}

export mutation adjourn(_: Staff, edit db: State, edit tx: Tx, seen: Seen<Meeting>) {
  id = seen.value.id
  meeting = access.meeting_in_session(db, id)
  seen.check_unchanged(shown(id, meeting))
  motions.check_none_is_open(db, id)
  last_roll = db.call_roll(id)
  db.meetings.put(id, state.Meeting { details: meeting.details, stage: :adjourned, last_roll })
  journal.record(edit db, edit tx, id, :adjourned)
}

export mutation cancel(_: Staff, edit db: State, seen: Seen<Meeting>) {
  id = seen.value.id
  meeting = db.meetings.get(id) else return

  // A planned meeting has no opened motion. But a proof starts from any rows at all, and needs the
  // second test to show that no opened motion, or instruction on one, is removed below.
  if meeting.stage is not :planned or motions.has_any_opened(db, id) {
    fail calls.invalid("This meeting has begun, so it stays on record.")
  }

  seen.check_unchanged(shown(id, meeting))
  for key in db.requests.all().under(id).keys() { db.requests.remove(key) }
  _ = db.instructions.remove_range(:under(id))
  _ = db.motions.remove_range(:under(id))
  db.meetings.remove(id)
}

fn shown(id: Str, meeting: state.Meeting) -> Meeting {
  Meeting { id, details: meeting.details, stage: meeting.stage }
}

fn check_as_announced(edited: MeetingDetails, announced: MeetingDetails) {
  is_moved = edited.day != announced.day or edited.starts_at != announced.starts_at
  if is_moved or edited.terms != announced.terms {
    fail calls.invalid(
      "The doors have opened, so the day, the time, the quorum and the carrying limit can't change."
    ).with_code("doors_opened")
  }
}

fn check_not_past(day: time.Date, now: Moment) {
  if day < france.day_at(now) { fail calls.invalid("That day has already passed.") }
}

fn check_is_today(day: time.Date, now: Moment) {
  if day != france.day_at(now) {
    in_words = zone.format("%B %-d, %Y", day.start_of_day())
    fail calls.invalid("The doors can only open on the meeting's day, {in_words}.")
  }
}

// ## The words that the claims use

spec fn starts_before(one: MeetingDetails, other: MeetingDetails) -> Bool {
  one.day < other.day or (one.day == other.day and one.starts_at < other.starts_at)
}
