// A meeting's agenda. Opening a motion freezes its roll, and recording its count closes it. One
// that's taken by name is closed in votes.stet instead.
import calls { Edit, Seen }
import server/backend { Staff, Tx, User }
import ../share/tally { Tally }
import ./access
import ./instructions
import ./journal
import ./sheet { Sheet }
import ./state { State, Wording }

pub data Motion { key id: Text, wording: Wording, opened: Opened?, tally: Tally? }

// `needed` is the votes in favor that it takes, unless it goes by the votes for and against.
pub data Opened { at: Moment, votes: Int, needed: Int?, is_adopted: Bool }

pub data MotionRecord { motion: Motion, roll: Sheet? }

export query list(user: User, db: State, id: Text) -> List<Motion> {
  claim if succeeds {
    every motion in result {
      db.motions.row((id, motion.id)) is some(row) and motion.has_result_of(row)
    }
  }

  _ = access.viewer(db, user).meeting(db, id)
  db.motions.all().under(id).map(row => shown(row.key().1, row.value()))
}

export query one(user: User, db: State, id: Text, motion_id: Text) -> MotionRecord {
  // An opened motion is shown with its frozen roll.
  claim if succeeds and db.motions.row((id, motion_id))?.opening is some(opening) {
    result.roll is some(frozen)
      and frozen.shows(opening.roll)
      and result.motion.opened?.votes == opening.roll.votes()
      and (if db.is_valid() { frozen.adds_up_to(opening.roll.votes()) })
  }

  claim if succeeds {
    db.motions.row((id, motion_id)) is some(row) and result.motion.has_result_of(row)
  }

  viewer = access.viewer(db, user)
  motion = saved(db, id, motion_id)
  MotionRecord {
    motion: shown(motion_id, motion),
    roll: motion.opening.map(opening => Sheet(opening.roll, viewer)),
  }
}

export mutation add(_: Staff, edit db: State, edit tx: Tx, id: Text, wording: Wording) -> Text {
  _ = access.unfinished_meeting(db, id)
  motion_id = tx.new_id()
  db.motions.insert((id, motion_id), state.Motion { wording })
  motion_id
}

// `dropping` is how many instructions the secretary was told that a change would drop.
export mutation reword(
  _: Staff,
  edit db: State,
  edit tx: Tx,
  id: Text,
  motion_id: Text,
  dropping: Int,
  wording: Edit<Wording>,
) -> Wording {
  current = unopened(db, id, motion_id).wording
  edited = wording.over(current)
  if edited != current {
    instructions.drop_as_told(edit db, edit tx, id, motion_id, current.title, dropping)
  }

  db.motions.put((id, motion_id), state.Motion { wording: edited })
  edited
}

export mutation remove(
  _: Staff,
  edit db: State,
  edit tx: Tx,
  id: Text,
  seen: Seen<Motion>,
  dropping: Int,
) {
  motion_id = seen.value.id
  motion = unopened(db, id, motion_id)
  seen.check_unchanged(shown(motion_id, motion))
  instructions.drop_as_told(edit db, edit tx, id, motion_id, motion.wording.title, dropping)
  db.motions.remove((id, motion_id))
}

// The roll is the hall's as this is saved, whatever the secretary's screen showed.
export mutation open(_: Staff, edit db: State, edit tx: Tx, id: Text, seen: Seen<Motion>) {
  motion_id = seen.value.id
  _ = access.meeting_in_session(db, id)
  motion = unopened(db, id, motion_id)
  seen.check_unchanged(shown(motion_id, motion))
  check_none_is_open(db, id)

  roll = db.call_roll(id)
  if not roll.has_quorum() {
    fail calls.invalid(
      "There's no quorum. It takes {roll.needed()}, and the hall has {roll.votes()}."
    )
  }

  opening = state.Opening { at: tx.now, roll, two_thirds_of: :whole_roll }
  db.motions.put((id, motion_id), state.Motion { wording: motion.wording, opening })
  if motion.wording.method is :by_name { instructions.carry_out(edit db, id, motion_id, roll) }
  journal.record(edit db, edit tx, id, :motion_opened(motion.wording.title))
}

// A slip in the count can be corrected until the meeting is adjourned.
export mutation record_count(
  _: Staff,
  edit db: State,
  edit tx: Tx,
  id: Text,
  motion_id: Text,
  count: Edit<Tally?>,
) -> Tally? {
  // No more votes are counted than were on the frozen roll, and an abstention is one of them.
  claim if succeeds {
    db.motions.row((id, motion_id)) is some(counted)
      and counted.wording.method is :show_of_hands
      and counted.tally is some(cast)
      and counted.opening is some(frozen)
      and cast.in_favor + cast.against + cast.abstaining <= frozen.roll.votes()
  }

  _ = access.meeting_in_session(db, id)
  motion = saved(db, id, motion_id)
  opening = motion.opening else fail calls.invalid("This motion hasn't been opened yet.")
  if motion.wording.method is :by_name {
    fail calls.invalid("This motion is taken by name, so its count is added up from the votes.")
  }

  tally = count.over(motion.tally) else fail calls.invalid("Enter the count.")
  if tally.total() > opening.roll.votes() {
    fail calls.invalid(
      "That makes {tally.total()} votes, but this motion's roll has only {opening.roll.votes()}."
    )
  }

  if motion.tally != tally {
    db.motions.put((id, motion_id), state.Motion { ..motion, tally })
    journal.record(edit db, edit tx, id, :counted(motion.wording.title, tally))
  }

  tally
}

// The motion that's open, or else the one that opened last.
pub fn latest(db: State, meeting_id: Str) -> Motion? {
  claim may_be_latest(result, db, meeting_id)

  if not has_any_opened(db, meeting_id) { return none }
  if db.motions.find(it => it.open, meeting_id) is some((key, voting)) {
    return shown(key.1, voting)
  }

  // The claim allows none only if no motion has opened. `open` journals each one, but no rule says
  // so, and the proof needs this panic in its place.
  (id, motion) = opened_last(db, meeting_id) else panic("each opening is journaled")
  shown(id, motion)
}

// An opening's time is the server's clock, which can be set back, so only the journal has their
// order. The entries that are already saved have no motion's id, so this goes by the time and the
// title, which an opened motion keeps. If two share both, it takes the later on the agenda.
fn opened_last(db: State, meeting_id: Str) -> (Text, state.Motion)? {
  claim if result is some((id, found)) {
    identical(db.motions.row((meeting_id, id)), some(found)) and found.opening is not none
  }

  entry = try journal.last_opening(db, meeting_id)
  for row in db.motions.all().under(meeting_id).reversed() {
    motion = row.value()
    if motion.opening?.at == entry.at and entry.event == :motion_opened(motion.wording.title) {
      return (row.key().1, motion)
    }
  }

  none
}

pub fn check_none_is_open(db: State, meeting_id: Str) {
  claim fails == any id: Text {
    db.motions.row((meeting_id, id)) is some(motion)
      and motion.opening is not none
      and motion.tally is none
  }

  if db.motions.find(it => it.open, meeting_id) is some((_, motion)) {
    remedy = if motion.wording.method is :by_name { "Close it" } else { "Record its count" }
    fail calls.invalid("“{motion.wording.title}” is still open. {remedy} first.")
  }
}

pub fn has_any_opened(db: State, meeting_id: Str) -> Bool {
  claim result == any id: Text { db.motions.row((meeting_id, id))?.opening is not none }

  db.motions.count_by(it => it.ever_opened, meeting_id) > 0
}

pub fn saved(db: State, meeting_id: Str, motion_id: Str) -> state.Motion {
  db.motions.get((meeting_id, motion_id))
    else fail calls.not_found("That motion isn't on the agenda.")
}

pub fn unopened(db: State, meeting_id: Str, motion_id: Str) -> state.Motion {
  _ = access.unfinished_meeting(db, meeting_id)
  motion = saved(db, meeting_id, motion_id)
  if motion.opening is not none { fail calls.invalid("This motion has already been opened.") }
  motion
}

fn shown(id: Str, motion: state.Motion) -> Motion {
  claim result.id == id and result.has_result_of(motion)
  claim result.wording == motion.wording
  claim if motion.opening is some(opening) { result.opened?.votes == opening.roll.votes() }

  opened = motion.opening.map(opening => {
    (majority, base, votes) = (motion.wording.majority, opening.two_thirds_of, opening.roll.votes())
    Opened {
      at: opening.at,
      votes,
      needed: majority.needed(base, votes),
      is_adopted: motion.tally is some(count) and count.adopts(majority, base, votes),
    }
  })

  Motion { id, wording: motion.wording, opened, tally: motion.tally }
}

// ## The words that the claims use

spec fn Motion.has_result_of(self, row: state.Motion) -> Bool {
  is_of_roll = row.wording.majority is :two_thirds and row.opening?.two_thirds_of == :whole_roll
  @tally == row.tally
    and (@opened?.is_adopted == true) == is_won(row)
    and if @opened?.needed is some(needed) {
      is_of_roll and reaches_two_thirds(needed, row) and not reaches_two_thirds(needed - 1, row)
    } else {
      not is_of_roll
    }
}

spec fn is_won(motion: state.Motion) -> Bool {
  (some(opening), some(count)) = (motion.opening, motion.tally) else return false
  match (motion.wording.majority, opening.two_thirds_of) {
    (:simple, _) => count.in_favor > count.against
    (:two_thirds, :whole_roll) => reaches_two_thirds(count.in_favor, motion)
    (:two_thirds, :for_and_against) => count.in_favor >= max(1, 2 * count.against)
  }
}

spec fn reaches_two_thirds(in_favor: Int, motion: state.Motion) -> Bool {
  motion.opening is some(opening) and in_favor > 0 and 3 * in_favor >= 2 * opening.roll.votes()
}

// It's an opened motion with its own wording, roll and result, unless none has opened. An earlier
// result never stands in for a motion that's being voted on.
pub spec fn may_be_latest(found: Motion?, db: State, meeting_id: Str) -> Bool {
  motion = found else return every id: Text { db.motions.row((meeting_id, id))?.opening is none }
  db.motions.row((meeting_id, motion.id)) is some(row)
    and row.opening is some(opening)
    and motion.wording == row.wording
    and motion.opened?.votes == opening.roll.votes()
    and motion.has_result_of(row)
    and (row.tally is none or every id: Text {
      other = db.motions.row((meeting_id, id))
      other?.opening is none or other?.tally is not none
    })
}
