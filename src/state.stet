// What the server saves. Rows are held in memory, and each change is synced to a log on disk before
// the reply is sent.
part invariants
part roll_call
part rows
part rules
part rules/hall
part rules/instructions
part rules/journal
part rules/meetings
part rules/motions
part rules/records
part rules/register
part rules/votes

import time
import server/members
import server/private_rows { Private }
import server/saved_state
import server/store
import ../share/tally { Base, Direction, Majority, Method, Tally, Votes }
import ../share/terms { Terms }
import ./allocation
import ./france
import ./roll { Move, Roll }
import ./roles { Role }
import ./spelling { as_read, is_one_line }

pub type State {
  pub names: store.Table<Text, UserName> = store.Table(),  // by account
  pub growers: store.Table<Text, Grower, store.InMemory, GrowerIndexes> = store.Table(),
  pub meetings: store.Table<Text, Meeting, store.InMemory, MeetingIndexes> = store.Table(),

  // When each person who is in the hall came in, by meeting and grower.
  pub attendance: store.Table<(Text, Text), Moment> = store.Table(),

  pub requests: store.Table<(Text, Text), Request> = store.Table(),  // by meeting and grower
  pub filings: Int = 0,                                              // the latest request's number

  // By meeting and id, which puts each agenda in the order that it was written.
  pub motions: store.Table<(Text, Text), Motion, store.InMemory, MotionIndexes> = store.Table(),

  // Their owner is the grower. They're kept once the motion opens, whether or not they cast a vote.
  pub instructions: store.Table<VoteKey, Private<Direction>> = store.Table(),

  pub votes: store.Table<VoteKey, Vote> = store.Table(),  // A vote that isn't cast has no row.

  // By meeting and id.
  pub journal: store.Table<(Text, Text), JournalEntry, store.InMemory, JournalIndexes> =
    store.Table(),
}

pub State is store.Tables

fn State.is_member(self, grower_id: Str) -> Bool { @growers.get(grower_id)?.is_member == true }

pub fn State.speaks_for(self, account_id: Str, grower_id: Str) -> Bool {
  @growers.get(grower_id) is some(grower) and grower.account_id == account_id
}

fn State.is_adjourned(self, meeting_id: Str) -> Bool {
  @meetings.get(meeting_id)?.stage == :adjourned
}

pub fn State.has_meeting_in_session(self) -> Bool {
  claim result == any id: Text { @meetings.row(id)?.stage == :in_session }

  @meetings.count_by(it => it.stage, Int(Stage.in_session)) > 0
}

pub fn State.meetings_in_session(self) -> List<Text> {
  claim every id: Text { result.has(id) == (@meetings.row(id)?.stage == :in_session) }

  @meetings.all_with_key(it => it.stage, Int(Stage.in_session)).keys()
}

// How often this account has moved votes at a meeting by changing a request.
pub fn State.moves_made(self, meeting_id: Str, account_id: Str) -> Int {
  @journal.count_by(it => it.request_changes, (meeting_id, account_id))
}

// These three use `read`, since `get` would copy the motion's roll for each vote.
fn State.holder_of(self, key: VoteKey) -> Text? {
  try @motions.read((key.0, key.1), motion => motion.holder_of(key.2))
}

fn State.has_opened(self, key: VoteKey) -> Bool {
  @motions.read((key.0, key.1), motion => motion.opening is not none) == true
}

fn State.is_open(self, key: VoteKey) -> Bool {
  @motions.read((key.0, key.1), motion => motion.opening is not none and motion.tally is none)
    == true
}

// The count of a motion by name. While that's open, no grower may be sent it.
pub fn State.add_up(self, meeting_id: Str, motion_id: Str) -> Tally {
  claim result.in_favor == @votes_going(meeting_id, motion_id, :in_favor)
  claim result.against == @votes_going(meeting_id, motion_id, :against)
  claim result.abstaining == @votes_going(meeting_id, motion_id, :abstaining)

  cast = @votes.all().under((meeting_id, motion_id)).values()
  directions =
    cast.filter_map(vote => vote.direction.read(private_rows.read_as(vote.direction.owner)))
  Tally {
    in_favor: directions.count(it => it is :in_favor),
    against: directions.count(it => it is :against),
    abstaining: directions.count(it => it is :abstaining),
  }
}

pub const database = saved_state.Database<State>.new()

// Users sign in with an email address that they've shown is theirs. Their session is in a cookie.
pub const store_options: saved_state.Options = saved_state.Options {
  members: members.Options {
    token_transport: :cookie,
    names: :confirmed_emails,
    // So that an admin who leaves can be removed by another. Any admin can then demote or disable
    // the rest.
    top_role: Role.admin.rank(),
  },
}

// ## The words that the claims use

pub spec fn revealed(saved: Private<Direction>) -> Direction? {
  saved.read(private_rows.read_as(saved.owner))
}

spec fn State.votes_going(self, meeting_id: Str, motion_id: Str, direction: Direction) -> Int {
  @votes.all()
    .under((meeting_id, motion_id))
    .values()
    .count(vote => revealed(vote.direction) == direction)
}
