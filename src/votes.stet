// The votes on a motion that's taken by name: casting them, adding them up as it closes, and
// correcting them.
import calls { Edit }
import fields
import extra/text_order
import server/backend { Staff, Tx, User }
import server/private_rows { Private }
import ../share/tally { Direction }
import ./access { Viewer }
import ./journal
import ./motions
import ./roll { Roll }
import ./state { Correction, Motion, Source, State, Vote, VoteKey }

// One grower's vote. It has no direction and no source unless it's cast.
pub data Line {
  key id: Text,
  name: Text,
  holder_id: Text,
  holder: Text,
  direction: Direction?,
  source: Source?,
}

pub Line is fields.Fields

// `lines` has just the votes that the reader may see.
pub data Poll { votes: Int, cast: Int, is_closed: Bool, lines: List<Line> }

// Returns none unless the motion has opened by name.
export query poll(user: User, db: State, id: Text, motion_id: Text) -> Poll? {
  claim if succeeds and result is some(sent) {
    db.motions.row((id, motion_id)) is some(row)
      and every line in sent.lines { line.is_true_to(row, db.votes.row((id, motion_id, line.id))) }
  }

  // Until it closes, a grower is sent no vote but their own and those that they hold.
  claim if succeeds and result is some(sent) and not access.is_officer(user.role) {
    db.motions.row((id, motion_id))?.tally is not none or every line in sent.lines {
      access.is_account_of(db, user.id, line.id)
        or access.is_account_of(db, user.id, line.holder_id)
    }
  }

  viewer = access.viewer(db, user)
  motion = motions.saved(db, id, motion_id)
  if motion.wording.method is not :by_name { return none }
  roll = (try motion.opening).roll
  var lines = roll.names.keys()
    .filter_map(grower_id => line_for(db, viewer, motion, (id, motion_id, grower_id)))
  text_order.sort_by(edit lines, line => line.name)
  Poll {
    votes: roll.votes(),
    cast: db.votes.count_under((id, motion_id)),
    is_closed: motion.tally is not none,
    lines,
  }
}

// Casts some of one holder's votes, or clears them if there's no direction.
export mutation cast(
  _: User,
  edit db: State,
  edit tx: Tx,
  id: Text,
  motion_id: Text,
  holder_id: Text,
  grower_ids: List<Text>,
  direction: Direction?,
) {
  // Each of those votes goes as it was sent, and no other changes.
  claim if succeeds {
    every grower_id in grower_ids {
      direction_in(db.votes.row((id, motion_id, grower_id))) == direction
    }
  }

  claim every key: VoteKey {
    (key.0 == id and key.1 == motion_id and grower_ids.has(key.2))
      or identical(db.votes.row(key), (old db).votes.row(key))
  }

  // A vote that arrives after the closing is refused, even a secretary's.
  claim if succeeds { (old db).motions.row((id, motion_id))?.tally is none }

  source = access.casting_for(db, tx, holder_id)
  motion = still_open(db, id, motion_id)
  for grower_id in grower_ids {
    if motion.holder_of(grower_id) != holder_id {
      fail calls.forbidden("A vote can only be cast by its holder on this motion's roll.")
    }

    // This comes second, so that only the holder and the secretaries learn of an instruction.
    check_not_instructed(db, motion, (id, motion_id, grower_id))
    set_vote(edit db, (id, motion_id, grower_id), direction, source)
  }
}

// `uncast` is what the secretary was told. Votes that have come in since then don't hold this up.
export mutation close(
  _: Staff,
  edit db: State,
  edit tx: Tx,
  id: Text,
  motion_id: Text,
  uncast: Int,
) {
  motion = still_open(db, id, motion_id)
  tally = db.add_up(id, motion_id)
  if frozen_roll(motion).votes() - tally.total() > uncast {
    fail calls.invalid("A vote has just been cleared. Look at what's still to cast, and try again.")
  }

  db.motions.put((id, motion_id), Motion { ..motion, tally })
  journal.record(edit db, edit tx, id, :counted(motion.wording.title, tally))
}

// This is apart from `cast`, so that a vote which arrives late isn't taken for a correction.
export mutation correct(
  _: Staff,
  edit db: State,
  edit tx: Tx,
  id: Text,
  motion_id: Text,
  grower_id: Text,
  direction: Edit<Direction?>,
) -> Direction? {
  motion = opened_by_name(db, id, motion_id)
  if motion.tally is none { fail calls.invalid("This motion is still open.") }
  if motion.holder_of(grower_id) is none {
    fail calls.invalid("That vote isn't on this motion's roll.")
  }

  key: VoteKey = (id, motion_id, grower_id)
  check_not_instructed(db, motion, key)
  from = db.votes.get(key).map(vote => access.published_direction(vote, motion))
  to = direction.over(from)
  if to == from { return to }

  set_vote(edit db, key, to, :secretary)
  (title, name, tally) =
    (motion.wording.title, frozen_roll(motion).name_of(grower_id), db.add_up(id, motion_id))
  db.motions.put((id, motion_id), Motion { ..motion, tally })
  journal.record(edit db, edit tx, id, :vote_corrected(Correction { title, name, from, to, tally }))
  to
}

fn check_not_instructed(db: State, motion: Motion, key: VoteKey) {
  if frozen_roll(motion).carriers.has(key.2) and db.instructions.has(key) {
    name = frozen_roll(motion).name_of(key.2)
    fail calls.invalid("{name}'s vote was cast as instructed, and can't be changed.")
  }
}

fn set_vote(edit db: State, key: VoteKey, direction: Direction?, source: Source) {
  if direction is some(chosen) {
    db.votes.put(key, Vote { direction: Private(key.2, chosen), source })
  } else {
    db.votes.remove(key)
  }
}

fn opened_by_name(db: State, meeting_id: Str, motion_id: Str) -> Motion {
  _ = access.meeting_in_session(db, meeting_id)
  motion = motions.saved(db, meeting_id, motion_id)
  if motion.wording.method is not :by_name {
    fail calls.invalid("This motion is taken by show of hands.")
  }

  if motion.opening is none { fail calls.invalid("This motion hasn't been opened yet.") }
  motion
}

fn still_open(db: State, meeting_id: Str, motion_id: Str) -> Motion {
  motion = opened_by_name(db, meeting_id, motion_id)
  if motion.tally is not none { fail calls.invalid("This motion has been closed.") }
  motion
}

fn frozen_roll(motion: Motion) -> read Roll {
  (motion.opening else panic("the caller has found it opened")).roll
}

// Returns none if the vote isn't on the roll, or the viewer may not see it.
fn line_for(db: State, viewer: Viewer, motion: Motion, key: VoteKey) -> Line? {
  if not viewer.may_see_vote(motion, key.2) { return none }
  holder_id = try motion.holder_of(key.2)
  vote = db.votes.get(key)
  Line {
    id: key.2,
    name: frozen_roll(motion).name_of(key.2),
    holder_id,
    holder: frozen_roll(motion).name_of(holder_id),
    direction: if vote is some(cast) { viewer.direction_of(cast, motion) } else { none },
    source: vote?.source,
  }
}

// ## The words that the claims use

spec fn direction_in(saved: Vote?) -> Direction? { state.revealed((try saved).direction) }

spec fn Line.is_true_to(self, motion: Motion, saved: Vote?) -> Bool {
  motion.opening is some(opening)
    and access.holds_vote(opening.roll, @holder_id, @id)
    and opening.roll.names.get(@id) == @name
    and opening.roll.names.get(@holder_id) == @holder
    and @source == saved?.source
    and (if saved is none or saved?.direction.owner == @id { @direction == direction_in(saved) })
}
