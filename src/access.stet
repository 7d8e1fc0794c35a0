// Who may see and do what. An export that's only for secretaries takes `Staff`. Every other one
// asks here, and doesn't test the user itself.
import calls
import server/backend { Tx, User }
import server/private_rows { Private }
import ../share/tally { Direction }
import ./growers
import ./roles { Role }
import ./roll { Roll }
import ./state { Meeting, Motion, Request, Source, State, Vote }

// Someone who may see the cooperative's business. Only this module can make one. A secretary
// needn't be a grower.
pub check Viewer { pub readonly grower_id: Text?, pub readonly is_secretary: Bool }

pub fn viewer(db: State, user: User) -> Viewer {
  claim succeeds == (is_officer(user.role) or any id: Text { is_account_of(db, user.id, id) })
  claim if succeeds { result.is_secretary == is_officer(user.role) }
  claim if succeeds {
    every id: Text { (result.grower_id == id) == is_account_of(db, user.id, id) }
  }

  linked = db.growers.find(it => it.account, user.id)
  grower_id: Text? = if linked is some((id, grower)) and grower.is_member { id } else { none }
  is_secretary = user.role >= Role.secretary.rank()
  if grower_id is none and not is_secretary {
    if linked is not none { fail calls.forbidden("Your membership has ended.") }
    fail calls.forbidden("Ask the secretary to link your account to your name on the register.")
  }

  Viewer { grower_id, is_secretary }
}

pub fn secretary(db: State, user: User) -> Viewer {
  claim succeeds == is_officer(user.role)

  found = viewer(db, user)
  if not found.is_secretary { fail calls.forbidden("Only the secretary can see that.") }
  found
}

// Passes a secretary, or this grower while they're a member. Call it first, since a refusal about
// the meeting would tell a former member of it.
pub fn check_acts_for(db: State, tx: Tx, grower_id: Str, refusal: Str) {
  claim succeeds == (is_officer(tx.role) or is_account_of(db, tx.user_id, grower_id))

  if tx.role >= Role.secretary.rank() { return }
  if not db.speaks_for(tx.user_id, grower_id) { fail calls.forbidden(refusal) }
  _ = growers.member(db, grower_id)
}

// ## Meetings

// The roll as it stands, or as it stood when the meeting was adjourned.
pub fn Viewer.roll(self, db: State, meeting_id: Str) -> Roll {
  meeting = find_meeting(db, meeting_id)
  meeting.last_roll else db.call_roll(meeting_id)
}

pub fn Viewer.meeting(self, db: State, id: Str) -> Meeting { find_meeting(db, id) }

// Each mutation that changes something about a meeting gets it from here.
pub fn unfinished_meeting(db: State, id: Str) -> Meeting {
  meeting = find_meeting(db, id)
  if meeting.stage is :adjourned { fail calls.invalid("This meeting has been adjourned.") }
  meeting
}

pub fn meeting_in_session(db: State, id: Str) -> Meeting {
  meeting = unfinished_meeting(db, id)
  if meeting.stage is :planned { fail calls.invalid("The doors haven't been opened yet.") }
  meeting
}

fn find_meeting(db: State, id: Str) -> Meeting {
  db.meetings.get(id)
    else fail calls.not_found("There's no such meeting. It may have been canceled.")
}

// ## Requests

// Returns none if the viewer may not see them.
pub fn Viewer.choices_in(self, request: Request) -> List<Text>? {
  claim if result is not none { @is_secretary or @grower_id == request.choices.owner }
  claim if @is_secretary or @grower_id == request.choices.owner {
    result is some(choices) and choices == request.named()
  }

  if not @is_secretary and @grower_id != request.choices.owner { return none }
  request.choices.read(private_rows.read_as(request.choices.owner))
}

// Returns a grower's choices if the caller may change them. With no request, there are none.
pub fn choices_to_change(db: State, tx: Tx, meeting_id: Str, grower_id: Str) -> List<Text> {
  claim succeeds == may_change_request(db, tx, meeting_id, grower_id)
  claim if succeeds { result == db.named_by(meeting_id, grower_id) }

  check_acts_for(db, tx, grower_id, "You can only name proxies for yourself.")
  _ = unfinished_meeting(db, meeting_id)
  request = db.requests.get((meeting_id, grower_id)) else return []
  on_their_behalf = Viewer { grower_id: Text(grower_id), is_secretary: false }
  on_their_behalf.choices_in(request) else panic("a request's choices are its grower's")
}

const max_own_moves = 20

// Each request that moves a vote stays in the journal for good, so a grower gets only so many at a
// meeting. Withdrawing one doesn't need this check.
pub fn check_has_moves_left(db: State, tx: Tx, meeting_id: Str) {
  claim succeeds == has_moves_left(db, tx, meeting_id)

  if tx.role < Role.secretary.rank() and db.moves_made(meeting_id, tx.user_id) >= max_own_moves {
    fail calls.invalid(
      "You've moved your vote {max_own_moves} times at this meeting. Ask the secretary to enter this request."
    )
  }
}

// ## Votes by name

// Returns none if the viewer may not see it.
pub fn Viewer.instruction_in(self, saved: Private<Direction>) -> Direction? {
  claim (result is not none) == (@is_secretary or @grower_id == saved.owner)
  claim result is none or result == state.revealed(saved)

  if not @is_secretary and @grower_id != saved.owner { return none }
  saved.read(private_rows.read_as(saved.owner))
}

pub fn Viewer.may_see_vote(self, motion: Motion, grower_id: Str) -> Bool {
  @is_secretary
    or motion.tally is not none
    or @grower_id is some(own_id) and (own_id == grower_id or motion.holder_of(grower_id) == own_id)
}

// Returns none if the viewer may not see it.
pub fn Viewer.direction_of(self, vote: Vote, motion: Motion) -> Direction? {
  claim (result is not none) == @may_see_vote(motion, vote.direction.owner)
  claim result is none or result == state.revealed(vote.direction)

  if not @may_see_vote(motion, vote.direction.owner) { return none }
  vote.direction.read(private_rows.read_as(vote.direction.owner))
}

// Any member may see a vote on a closed motion.
pub fn published_direction(vote: Vote, motion: Motion) -> Direction {
  require motion.tally is not none

  anyone = Viewer { grower_id: none, is_secretary: false }
  anyone.direction_of(vote, motion) else panic("the motion is closed")
}

// Returns how the caller casts this holder's votes, if they may.
pub fn casting_for(db: State, tx: Tx, holder_id: Str) -> Source {
  check_acts_for(db, tx, holder_id, "You can only cast the votes that you hold.")
  if db.speaks_for(tx.user_id, holder_id) { :holder } else { :secretary }
}

// ## The words that the claims use

// A secretary or an admin. This has the saved rank itself, so it would notice if that were changed.
pub spec fn is_officer(rank: Int) -> Bool { rank >= 1 }

// The account is linked to this grower, who is still a member.
pub spec fn is_account_of(db: State, account_id: Str, grower_id: Str) -> Bool {
  db.growers.row(grower_id) is some(grower) and grower.is_member and grower.account_id == account_id
}

pub spec fn may_change_request(db: State, tx: Tx, meeting_id: Str, grower_id: Str) -> Bool {
  (is_officer(tx.role) or is_account_of(db, tx.user_id, grower_id))
    and db.meetings.row(meeting_id) is some(meeting)
    and meeting.stage is not :adjourned
}

pub spec fn has_moves_left(db: State, tx: Tx, meeting_id: Str) -> Bool {
  is_officer(tx.role) or db.moves_made(meeting_id, tx.user_id) < 20
}

// The grower is there in person, or else this is who carries their vote.
pub spec fn holds_vote(frozen: Roll, holder_id: Str, grower_id: Str) -> Bool {
  if frozen.present.has(grower_id) {
    holder_id == grower_id
  } else {
    frozen.carriers.get(grower_id) == holder_id
  }
}
