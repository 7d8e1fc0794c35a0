// What the server saves, and the rules that it follows. Rows are held in memory, and each change is
// synced to a log on disk before the reply is sent.
import time
import unicode
import server/members
import server/private_rows { Private }
import server/saved_state
import server/store
import ../share/terms { Terms }
import ./allocation
import ./roll { Roll }
import ./roles { Role }

// A form shows the message that follows each `where`.
pub type UserName = Text
  where not it.is_blank() and it.char_count() <= 100, "Enter a name of up to 100 characters."

pub type Title = Text
  where not it.is_blank() and it.char_count() <= 160, "Enter a title of up to 160 characters."

pub type Place = Text where it.char_count() <= 120, "Keep this to 120 characters."

pub data GrowerDetails { name: UserName, estate: Place }
pub data Grower { details: GrowerDetails, account_id: Text? = none }

pub data GrowerIndexes { name: store.Index<Text>, account: store.Index<Text> }

pub GrowerIndexes is store.Indexes<Text, Grower> {
  fn add_keys(edit self, _id: Text, grower: Grower) {
    @name.add_unique(unicode.name_key(grower.details.name))
    if grower.account_id is some(account_id) { @account.add_unique(account_id) }
  }
}

pub type Stage = planned | in_session | adjourned

pub data MeetingDetails {
  title: Title,
  day: time.Date,
  starts_at: time.TimeOfDay,
  place: Place,
  terms: Terms,
}

pub data Meeting { details: MeetingDetails, stage: Stage = :planned, last_roll: Roll? = none }
  where (stage is :adjourned) == (last_roll is not none)

pub data Request {
  number: Int,  // A later request has a higher one.
  filed_at: Moment,
  is_on_paper: Bool,             // A secretary filed it for the grower.
  choices: Private<List<Text>>,  // Their owner is the grower.
}

pub type State {
  pub names: store.Table<Text, UserName> = store.Table(),  // by account
  pub growers: store.Table<Text, Grower, store.InMemory, GrowerIndexes> = store.Table(),
  pub meetings: store.Table<Text, Meeting> = store.Table(),

  // When each person who is in the hall came in, by meeting and grower.
  pub attendance: store.Table<(Text, Text), Moment> = store.Table(),

  pub requests: store.Table<(Text, Text), Request> = store.Table(),  // by meeting and grower
  pub filings: Int = 0,                                              // the latest request's number
}

pub State is store.Tables

// Works out who holds each vote right now.
pub fn State.call_roll(self, meeting_id: Str, terms: Terms) -> Roll {
  claim result.is_sound()

  names = Map.of(@growers.all().to_list(), ((id, grower)) => (id, Text(grower.details.name)))
  present = Set.of(@attendance.all().under(meeting_id).keys().map(key => key.1))
  queue = @requests_in_order(meeting_id).map(((grower_id, request)) => {
    choices = request.choices.read(private_rows.read_as(grower_id)) else panic("they're the owner")
    allocation.Request { grower_id, choices }
  })

  roll.call(names, present, queue, terms)
}

// Each request comes with its grower's id.
pub fn State.requests_in_order(self, meeting_id: Str) -> List<(Text, Request)> {
  requests = @requests.all().under(meeting_id).map(row => (row.key().1, row.value()))
  requests.sorted_by(((_, request)) => request.number)
}

pub fn State.speaks_for(self, account_id: Str, grower_id: Str) -> Bool {
  @growers.get(grower_id) is some(grower) and grower.account_id == account_id
}

pub const database = saved_state.Database<State>.new()

// Users sign in with an email address that they've shown is theirs. Their session is in a cookie.
pub const store_options: saved_state.Options = saved_state.Options {
  members: members.Options {
    token_transport: :cookie,
    names: :confirmed_emails,
    // So that an admin who leaves can be removed by another. Any admin can then demote or disable
    // the rest, so say that in your README.
    top_role: Role.admin.rank(),
  },
}

pub State is saved_state.Stored {
  keeps_members = true
  keeps_jobs = true
  staff_role = Role.secretary.rank()  // The lowest rank for an export that takes `Staff`.

  // This runs after every change, whichever mutation, job or sign-up made it. If a rule is broken,
  // nothing is saved. A `proved require` has `stet prove` show that no mutation can break it.
  fn rules(before: State, after: State, edit tx: saved_state.Tx) {
    State { names, growers, meetings, attendance, requests, filings } = after
    is_secretary = tx.role >= Role.secretary.rank()

    only_own_name = names.all_changes(before.names, (member_id, _, _) => member_id == tx.user_id)
    tx.guard_rule("only a secretary can set someone else's name", only_own_name or is_secretary)

    leaves_records_alone = growers.all_changes(before.growers, (_, _, _) => false)
      and meetings.all_changes(before.meetings, (_, _, _) => false)
      and attendance.all_changes(before.attendance, (_, _, _) => false)
    kept_secretary =
      tx.keeps_rule("only a secretary keeps the records", is_secretary or leaves_records_alone)
    proved require kept_secretary

    is_final = meetings.all_old_rows(before.meetings, meeting => meeting.stage is not :adjourned)
      and requests.all_changes(before.requests, (key, _, _) => before.stage_of(key.0) != :adjourned)
    kept_final = tx.keeps_rule("nothing about an adjourned meeting changes", is_final)
    proved require kept_final

    doors_are_open = attendance.all_changes(before.attendance, (key, _, _) => {
      before.stage_of(key.0) == :in_session
    })

    kept_doors =
      tx.keeps_rule("people come and go only while a meeting is in session", doors_are_open)
    proved require kept_doors

    only_own_request =
      requests.all_changes(before.requests, (key, _, _) => before.speaks_for(tx.user_id, key.1))
    kept_own_request = tx.keeps_rule(
      "only its grower or a secretary can change a request",
      only_own_request or is_secretary,
    )
    proved require kept_own_request

    joins_at_back = filings >= before.filings
      and requests.all_changes(before.requests, (_, _, request) => {
        filed = request else return true
        before.filings < filed.number <= filings
      })

    kept_queue = tx.keeps_rule("nobody jumps the queue", joins_at_back)
    proved require kept_queue
  }
}

fn State.stage_of(self, meeting_id: Str) -> Stage? { @meetings.get(meeting_id)?.stage }
