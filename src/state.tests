// These tests break each rule and invariant on purpose. The mutations never do, so nothing else
// would notice if one were weakened or removed. They're in the order of `State.rules`.
import ./cooperative { details_for }
import ./roll { sample_roll }

const secretary = "secretary"

fn grower(name: UserName) -> Grower { Grower { details: GrowerDetails { name, estate: "" } } }

fn meeting_at(stage: Stage) -> Meeting {
  last_roll = if stage is :adjourned { some(sample_roll([])) } else { none }
  Meeting { details: details_for("2027-03-01"), stage, last_roll }
}

fn sample_entry() -> JournalEntry {
  JournalEntry { at: Moment.epoch(), account_id: secretary, event: :doors_opened, moves: [] }
}

// Ann, Bo and Cy each have an account, and there's one meeting, "agm".
fn sample_state(stage: Stage) -> State {
  var db = State {}
  names: List<UserName> = ["ann", "bo", "cy"]
  for name in names {
    db.growers.put(name, Grower { ..grower(name), account_id: name })
  }

  db.meetings.put("agm", meeting_at(stage))
  db
}

// Ann and Bo are in the hall.
fn quorate_state() -> State {
  var db = sample_state(:in_session)
  for id in ["ann", "bo"] { db.attendance.put(("agm", id), Moment.epoch()) }
  db
}

// Returns the name of the rule that stops `user_id` from making this edit, if any does. It's made
// on the sample meeting's day.
fn broken_rule(before: State, user_id: Str, make_edit: fn(edit State)) -> Text? {
  role = if user_id == secretary { Role.secretary } else { Role.member }
  now = time.parse("2027-03-01T17:00:00Z") else panic("that is a time")
  var after = copy before, tx = saved_state.fake_tx(user_id, now, role.rank())
  make_edit(edit after)
  saved_state.run_rules(before, after, edit tx)
  tx.broken_rule.map(broken => "{broken.text()}")
}

// ## The edits that several subjects use

fn check_in_ann(edit db: State) { db.attendance.put(("agm", "ann"), Moment.epoch()) }

fn file_for_ann(edit db: State, number: Int, key: (Text, Text) = ("agm", "ann")) {
  choices: List<Text> = ["bo"]
  request = Request {
    number,
    filed_at: Moment.epoch(),
    is_on_paper: false,
    choices: Private("ann", choices),
  }

  db.requests.put(key, request)
  db.filings += 1
}

fn strike_off_ann(edit db: State) {
  db.growers.put("ann", Grower { ..grower("ann"), is_member: false })
}

fn link_ann(edit db: State, account_id: Text?) {
  db.growers.put("ann", Grower { ..grower("ann"), account_id })
}

fn open_motion(edit db: State, frozen: Roll, title: Title = "Accounts") {
  opening = Opening { at: Moment.epoch(), roll: frozen }
  db.motions.put(("agm", "1"), Motion { wording: Wording { title, text: "" }, opening })
}

fn set_count(edit db: State, tally: Tally?) {
  motion = db.motions.get(("agm", "1")) else panic("it has been opened")
  db.motions.put(("agm", "1"), Motion { ..motion, tally })
}

fn adjourn(edit db: State, last_roll: Roll) {
  db.meetings.put("agm", Meeting { ..meeting_at(:adjourned), last_roll })
}

// ## Records

test "only a secretary keeps the register" {
  expect broken_rule(State {}, secretary, db => db.growers.put("di", grower("Di"))) is none
  expect broken_rule(State {}, "ann", db => db.growers.put("di", grower("Di")))
    == "only a secretary keeps the records"
}

test "only a secretary runs a meeting" {
  (sitting, rule) = (sample_state(:in_session), "only a secretary keeps the records")
  expect broken_rule(sitting, secretary, check_in_ann) is none
  expect broken_rule(sitting, "ann", check_in_ann) == rule
  expect broken_rule(sitting, "ann", db => db.meetings.remove("agm")) == rule
}

test "nothing about an adjourned meeting changes" {
  (over, rule) = (sample_state(:adjourned), "nothing about an adjourned meeting changes")
  expect broken_rule(over, secretary, db => db.meetings.put("agm", meeting_at(:planned))) == rule
  expect broken_rule(over, secretary, db => db.meetings.remove("agm")) == rule

  afterthought = Motion { wording: Wording { title: "Loan", text: "" } }
  expect broken_rule(over, secretary, db => db.motions.put(("agm", "1"), afterthought)) == rule
  expect broken_rule(over, secretary, db => db.journal.put(("agm", "1"), sample_entry())) == rule
}

// ## The register

test "only a secretary can set someone else's name" {
  expect broken_rule(State {}, each("ann", secretary), db => db.names.put("ann", "Ann")) is none
  expect broken_rule(State {}, "bo", db => db.names.put("ann", "Ann"))
    == "only a secretary can set someone else's name"
}

test "no grower is given a name that reads like another's, but an older pair can be mended" {
  var register = sample_state(:planned)
  expect broken_rule(register, secretary, db => db.growers.put(each("bo", "di"), grower("ANN")))
    == "no grower is given a name that reads like another's"

  twin = grower("a\u{ad}nn")
  register.growers.put("twin", twin)
  mended = each(grower("Annie"), Grower { ..twin, is_member: false })
  expect broken_rule(register, secretary, db => db.growers.put("twin", mended)) is none
}

test "no grower is given a name or an estate with a line break, but an older one may stay" {
  var register = State {}
  broken = Grower {
    details: each(
      GrowerDetails { name: "A\nB", estate: "" },
      GrowerDetails { name: "A", estate: "B\rC" },
    ),
  }

  expect broken_rule(register, secretary, db => db.growers.put("di", broken))
    == "no grower is given a name or an estate with a line break"

  register.growers.put("di", broken)
  expect broken_rule(register, secretary, db => db.growers.put("di", Grower {
    ..broken,
    is_member: false,
  })) is none
}

test "no membership ends during a meeting" {
  expect broken_rule(sample_state(:planned), secretary, strike_off_ann) is none
  expect broken_rule(sample_state(:in_session), secretary, strike_off_ann)
    == "no membership ends during a meeting"
}

test "nobody links or unlinks their own account during a meeting" {
  (was, now) = each<(Text?, Text?)>(("ann", secretary), (none, secretary), (secretary, none))
  var planned = sample_state(:planned), sitting = sample_state(:in_session)
  link_ann(edit planned, was)
  link_ann(edit sitting, was)
  expect broken_rule(planned, secretary, db => link_ann(edit db, now)) is none
  expect broken_rule(sitting, secretary, db => link_ann(edit db, now))
    == "nobody links or unlinks their own account during a meeting"
}

// ## Meetings

test "a meeting only moves forward, and isn't canceled once it has begun" {
  (planned, sitting) = (sample_state(:planned), sample_state(:in_session))
  rule = "a meeting is planned, then in session, then adjourned"
  expect broken_rule(planned, secretary, db => db.meetings.put("agm", meeting_at(:in_session)))
    is none
  expect broken_rule(planned, secretary, db => db.meetings.remove("agm")) is none
  expect broken_rule(sitting, secretary, db => db.meetings.put("agm", meeting_at(:planned))) == rule
  expect broken_rule(sitting, secretary, db => db.meetings.remove("agm")) == rule
  expect broken_rule(planned, secretary, db => db.meetings.put("agm", meeting_at(:adjourned)))
    == rule
  expect broken_rule(planned, secretary, db => db.meetings.put("new", meeting_at(:in_session)))
    == rule
}

test "a meeting's day, time and terms are fixed once its doors open" {
  announced = meeting_at(:planned).details
  moved = each(
    details_for("2027-03-02"),
    MeetingDetails { ..announced, starts_at: announced.starts_at.plus(1m) },
    MeetingDetails { ..announced, terms: Terms { limit: 9 } },
    MeetingDetails { ..announced, terms: Terms { quorum: :second_call } },
  )

  corrected = MeetingDetails { ..announced, title: "General meeting", place: "The cellar" }
  rule = "a meeting's day, time and terms are fixed once its doors open"
  expect rule_against(:planned, :planned, moved) is none
  expect rule_against(:in_session, :in_session, corrected) is none
  expect rule_against(each(:planned, :in_session), :in_session, moved) == rule
}

fn rule_against(was: Stage, stage: Stage, details: MeetingDetails) -> Text? {
  broken_rule(sample_state(was), secretary, db => db.meetings.put("agm", Meeting {
    details,
    stage,
  }))
}

test "the doors open only on the meeting's day, and a session outlasts that day" {
  details = details_for(each("2027-02-28", "2027-03-02", "2999-03-01"))
  sitting = Meeting { details, stage: :in_session }
  var db = sample_state(:planned)
  db.meetings.put("agm", Meeting { details })
  expect broken_rule(db, secretary, later => later.meetings.put("agm", sitting))
    == "the doors open only on the meeting's day"

  db.meetings.put("agm", sitting)
  renamed = Meeting { ..sitting, details: MeetingDetails { ..details, title: "General meeting" } }
  expect broken_rule(db, secretary, later => later.meetings.put("agm", renamed)) is none
}

test "a meeting adjourns only on the hall's own roll" {
  sitting = quorate_state()
  honest = sitting.call_roll("agm")
  expect broken_rule(sitting, secretary, db => adjourn(edit db, honest)) is none

  var invented = copy honest, shortened = copy honest
  invented.carriers["cy"] = "ann"
  _ = shortened.names.swap_remove("cy")
  expect broken_rule(sitting, secretary, db => adjourn(edit db, each(invented, shortened)))
    == "a meeting's last roll is the hall's as it adjourns"
}

// ## The hall

test "only a member is checked in or files a request" {
  var sitting = sample_state(:in_session)
  strike_off_ann(edit sitting)
  rule = "only a member is checked in or files a request"
  expect broken_rule(sitting, secretary, check_in_ann) == rule
  expect broken_rule(sitting, secretary, db => file_for_ann(edit db, 1)) == rule
}

test "people come and go only while a meeting is in session" {
  expect broken_rule(sample_state(each(:planned, :adjourned)), secretary, check_in_ann)
    == "people come and go only while a meeting is in session"
}

test "only its grower or a secretary can change a request, and only until the meeting is over" {
  var planned = sample_state(:planned)
  rule = "only its grower or a secretary can change a request"
  expect broken_rule(planned, each("ann", secretary), db => file_for_ann(edit db, 1)) is none
  expect broken_rule(planned, each("bo", ""), db => file_for_ann(edit db, 1)) == rule
  expect broken_rule(sample_state(:adjourned), "ann", db => file_for_ann(edit db, 1))
    == "nothing about an adjourned meeting changes"

  file_for_ann(edit planned, 1)
  expect broken_rule(planned, "bo", db => db.requests.remove(("agm", "ann"))) == rule
}

test "nobody jumps the queue" {
  expect broken_rule(sample_state(:planned), "ann", db => file_for_ann(edit db, each(0, 2)))
    == "nobody jumps the queue"
}

// ## Motions

test "a motion is voted on in session, is counted before the meeting adjourns, and stays closed" {
  var voting = quorate_state()
  frozen = voting.call_roll("agm")
  expect broken_rule(sample_state(:planned), secretary, db => open_motion(edit db, frozen))
    == "a motion is opened and counted only in session"

  open_motion(edit voting, frozen)
  expect broken_rule(voting, secretary, db => adjourn(edit db, frozen))
    == "a meeting isn't adjourned while a motion is open"

  set_count(edit voting, Tally { in_favor: 2, against: 0, abstaining: 0 })
  expect broken_rule(voting, secretary, db => adjourn(edit db, frozen)) is none
  expect broken_rule(voting, secretary, db => set_count(edit db, none))
    == "a counted motion stays closed"
}

test "an opened motion keeps its roll and its wording" {
  var voting = quorate_state()
  frozen = voting.call_roll("agm")
  open_motion(edit voting, frozen)
  voting.attendance.put(("agm", "cy"), Moment.epoch())
  (newer, rule) = (voting.call_roll("agm"), "an opened motion keeps its roll and its wording")
  expect broken_rule(voting, secretary, db => open_motion(edit db, newer)) == rule
  expect broken_rule(voting, secretary, db => open_motion(edit db, frozen, "Loan")) == rule
  expect broken_rule(voting, secretary, db => db.motions.remove(("agm", "1"))) == rule
}

test "a motion opens only on the hall's own roll, which is sound and has a quorum" {
  sitting = quorate_state()
  honest = sitting.call_roll("agm")
  expect broken_rule(sitting, secretary, db => open_motion(edit db, honest)) is none
  expect broken_rule(sitting, "ann", db => open_motion(edit db, honest))
    == "only a secretary keeps the records"

  var doubled = copy honest, emptied = copy honest, invented = copy honest
  doubled.carriers["bo"] = "ann"
  emptied.present = Set()
  invented.carriers["cy"] = "ann"
  expect broken_rule(sitting, secretary, db => open_motion(edit db, each(doubled, emptied)))
    == "a motion opens on a sound roll that has a quorum"
  expect broken_rule(sitting, secretary, db => open_motion(edit db, invented))
    == "a motion's roll is the hall's as it opens"
}

fn open_merger(edit db: State, two_thirds_of: Base) {
  wording = Wording { title: "Merger", text: "", majority: :two_thirds }
  opening = Opening { at: Moment.epoch(), roll: db.call_roll("agm"), two_thirds_of }
  db.motions.put(("agm", "1"), Motion { wording, opening })
}

test "a two-thirds motion opens needing two thirds of its roll, and an opened one keeps its rule" {
  var sitting = quorate_state()
  expect broken_rule(sitting, secretary, db => open_merger(edit db, :whole_roll)) is none
  expect broken_rule(sitting, secretary, db => open_merger(edit db, :for_and_against))
    == "a two-thirds motion opens needing two thirds of its whole roll"

  (kept, other) = each((Base.whole_roll, Base.for_and_against), (:for_and_against, :whole_roll))
  open_merger(edit sitting, kept)
  expect broken_rule(sitting, secretary, db => open_merger(edit db, other))
    == "an opened motion keeps its roll and its wording"
}

test "a motion's row can't hold a count that's larger than its roll, or that has no roll" {
  opening = Opening { at: Moment.epoch(), roll: quorate_state().call_roll("agm") }
  expect fits_roll(Tally { in_favor: 1, against: 0, abstaining: 1 }, opening)
  expect not fits_roll(Tally { in_favor: 1, against: 1, abstaining: 1 }, opening)
  expect not fits_roll(Tally { in_favor: 0, against: 0, abstaining: 0 }, none)
}

// ## Votes

const by_name = Wording { title: "New press", text: "", method: :by_name }

// Ann and Bo are in the hall, Bo carries Cy's vote, and Di is unrepresented.
fn state_with_proxy() -> State {
  var db = quorate_state()
  db.growers.put("di", Grower { ..grower("di"), account_id: "di" })
  choices: List<Text> = ["bo"]
  db.requests.put(("agm", "cy"), Request {
    number: 0,
    filed_at: Moment.epoch(),
    is_on_paper: false,
    choices: Private("cy", choices),
  })

  db.motions.put(("agm", "1"), Motion { wording: by_name })
  db
}

fn open_by_name(edit db: State) {
  opening = Opening { at: Moment.epoch(), roll: db.call_roll("agm") }
  db.motions.put(("agm", "1"), Motion { wording: by_name, opening })
}

fn voting_state() -> State {
  var db = state_with_proxy()
  open_by_name(edit db)
  db
}

fn cast(edit db: State, grower_id: Str, source: Source, direction: Direction = :against) {
  db.votes.put(("agm", "1", grower_id), Vote { direction: Private(grower_id, direction), source })
}

test "a vote by name is cast in session, for someone on the frozen roll" {
  var voting = voting_state(), by_hands = state_with_proxy()
  rule = "a vote by name is cast in session, for someone on the frozen roll"
  open_motion(edit by_hands, by_hands.call_roll("agm"))
  expect broken_rule(voting, secretary, db => cast(edit db, "cy", :secretary)) is none
  expect broken_rule(voting, secretary, db => cast(edit db, "di", :secretary)) == rule

  voting.meetings.put("agm", meeting_at(:adjourned))
  expect broken_rule(
    each(voting, by_hands, state_with_proxy()),
    secretary,
    db => cast(edit db, "cy", :secretary),
  ) == rule
}

test "a vote is cast by its holder while the motion is open, or by a secretary" {
  var voting = voting_state()
  rule = "a vote is cast by its holder while the motion is open, or by a secretary"
  expect broken_rule(voting, "bo", db => cast(edit db, "cy", :holder)) is none
  expect broken_rule(voting, each("ann", "cy", secretary), db => cast(edit db, "cy", :holder))
    == rule
  expect broken_rule(voting, "bo", db => cast(edit db, "cy", :secretary)) == rule

  cast(edit voting, "cy", :secretary)
  expect broken_rule(voting, "cy", db => db.votes.remove(("agm", "1", "cy"))) == rule
  set_count(edit voting, Tally { in_favor: 0, against: 1, abstaining: 0 })
  expect broken_rule(voting, "bo", db => cast(edit db, "cy", :holder)) == rule
}

test "the count of a motion by name is the sum of its votes" {
  var voting = voting_state()
  cast(edit voting, "cy", :holder)
  (sum, rule) = (
    Tally { in_favor: 0, against: 1, abstaining: 0 },
    "the count of a motion by name is the sum of its votes",
  )
  expect broken_rule(voting, secretary, db => set_count(edit db, sum)) is none
  expect broken_rule(voting, secretary, db => set_count(edit db, Tally { ..sum, in_favor: 1 }))
    == rule

  set_count(edit voting, sum)
  expect broken_rule(voting, secretary, db => cast(edit db, "ann", :secretary)) == rule
  expect broken_rule(voting, secretary, db => db.votes.remove(("agm", "1", "cy"))) == rule
}

// ## Instructions

fn instruct(edit db: State, grower_id: Str, direction: Direction = :against) {
  db.instructions.put(("agm", "1", grower_id), Private(grower_id, direction))
}

test "only a member or a secretary changes that member's instruction" {
  var drafted = state_with_proxy()
  rule = "only a member or a secretary changes that member's instruction"
  expect broken_rule(drafted, each("ann", secretary), db => instruct(edit db, "ann")) is none
  expect broken_rule(drafted, "bo", db => instruct(edit db, "ann")) == rule
  strike_off_ann(edit drafted)
  expect broken_rule(drafted, secretary, db => instruct(edit db, "ann")) == rule
}

test "an instruction changes only until its motion opens, or its meeting adjourns" {
  var shelved = state_with_proxy()
  shelved.meetings.put("agm", meeting_at(:adjourned))
  expect broken_rule(each(shelved, voting_state()), "ann", db => instruct(edit db, "ann"))
    == "an instruction changes only until its motion opens, or its meeting adjourns"
}

test "an instruction doesn't outlast the wording that it was given on" {
  var drafted = state_with_proxy()
  instruct(edit drafted, "cy")
  rule = "an instruction doesn't outlast the wording that it was given on"
  reworded = Motion { wording: Wording { ..by_name, text: "It costs more." } }
  expect broken_rule(drafted, secretary, db => db.motions.put(("agm", "1"), reworded)) == rule
  expect broken_rule(drafted, secretary, db => db.motions.remove(("agm", "1"))) == rule
}

fn open_with_vote(edit db: State, grower_id: Str, direction: Direction) {
  open_by_name(edit db)
  cast(edit db, grower_id, :instruction, direction: direction)
}

test "a carried vote goes as its grower instructed, and no other is marked as instructed" {
  var voting = state_with_proxy()
  for id in ["ann", "cy"] { instruct(edit voting, id) }
  rule = "a carried vote goes as its grower instructed"
  expect broken_rule(voting, secretary, db => open_with_vote(edit db, "cy", :against)) is none
  expect broken_rule(voting, secretary, db => open_with_vote(edit db, "cy", :in_favor)) == rule
  expect broken_rule(voting, secretary, open_by_name) == rule

  open_with_vote(edit voting, "cy", :against)
  expect broken_rule(voting, "bo", db => cast(edit db, "cy", :holder)) == rule
  expect broken_rule(voting, secretary, db => db.votes.remove(("agm", "1", "cy"))) == rule
  expect broken_rule(voting, secretary, db => cast(edit db, each("ann", "bo"), :instruction))
    == rule
}

// ## The journal

test "the journal is only ever added to" {
  var sitting = sample_state(:in_session)
  entry = sample_entry()
  sitting.journal.put(("agm", "1"), entry)
  expect broken_rule(sitting, secretary, db => db.journal.put(("agm", "2"), entry)) is none
  expect broken_rule(sitting, secretary, db => db.journal.remove(("agm", "1")))
    == "the journal is only ever added to"
}

test "a grower can't fill or forge the journal" {
  var sitting = sample_state(:in_session)
  rule = "a grower can't fill or forge the journal"
  own = JournalEntry {
    ..sample_entry(),
    account_id: "ann",
    event: :request_changed("ann"),
    recorded_by: "ann",
  }

  forged =
    each(JournalEntry { ..own, account_id: "bo" }, JournalEntry { ..own, event: :arrived("ann") })
  expect broken_rule(sitting, "ann", db => db.journal.put(("agm", "a"), forged)) == rule
  expect broken_rule(sitting, "ann", db => {
    for id in ["a", "b"] { db.journal.put(("agm", id), own) }
  }) == rule

  for number in 0..19 { sitting.journal.put(("agm", "{number}"), own) }
  expect broken_rule(sitting, "ann", db => db.journal.put(("agm", "a"), own)) is none
  sitting.journal.put(("agm", "19"), own)
  expect broken_rule(sitting, "ann", db => db.journal.put(("agm", "a"), own)) == rule
}

test "a linked account signs the journal with its grower's name, even if it's a secretary's" {
  var sitting = sample_state(:in_session)
  account_id = each("luc", secretary)
  sitting.growers.put("luc", Grower { ..grower("Luc Roux"), account_id })
  unsigned = JournalEntry { ..sample_entry(), account_id, event: :request_changed("Luc Roux") }
  own = JournalEntry { ..unsigned, recorded_by: "Luc Roux" }
  forged = each(unsigned, JournalEntry { ..unsigned, recorded_by: "Admin" })
  expect broken_rule(sitting, account_id, db => db.journal.put(("agm", "1"), own)) is none
  expect broken_rule(sitting, account_id, db => db.journal.put(("agm", "1"), forged))
    == "a linked account signs the journal with its grower's name"
}

fn relink_ann(edit db: State, account_id: Text?, meeting_ids: [Str], events: [Event]) {
  link_ann(edit db, account_id)
  for meeting_id in meeting_ids {
    for at, event in events {
      db.journal.put((meeting_id, "{at}"), JournalEntry { ..sample_entry(), event })
    }
  }
}

test "a link that changes is in the journal of every meeting in session" {
  var sitting = sample_state(:in_session)
  sitting.meetings.put("other", meeting_at(:in_session))
  (linked, unlinked) = (Event.account_linked("ann"), Event.account_unlinked("ann"))
  sitting.journal.put(("other", "earlier"), JournalEntry { ..sample_entry(), event: unlinked })
  both = ["agm", "other"]
  expect broken_rule(sitting, secretary, db => relink_ann(edit db, none, both, [unlinked])) is none
  expect broken_rule(sitting, secretary, db => relink_ann(edit db, "mal", both, [unlinked, linked]))
    is none
  expect broken_rule(
    sitting,
    secretary,
    db => each(
      link_ann(edit db, none),
      relink_ann(edit db, none, ["agm"], [unlinked]),
      relink_ann(edit db, none, both, [linked]),
      relink_ann(edit db, none, both, [:account_unlinked("bo")]),
      relink_ann(edit db, "mal", both, [unlinked]),
      relink_ann(edit db, "mal", both, [linked]),
    ),
  ) == "a link that changes is in the journal of every meeting in session"
}

// ## Invariants

// A rule would stop a change first, so this only comes up in rows that another release saved.
test "a start refuses a check-in at a meeting that hasn't begun" {
  var saved = quorate_state()
  expect has_valid_check_ins(State {}, saved)
  saved.meetings.put("agm", meeting_at(:planned))
  expect not has_valid_check_ins(State {}, saved)
}

test "a request is its grower's own, and its meeting exists" {
  (planned, rule) =
    (sample_state(:planned), "a request is a member's own, for a meeting that exists")
  (meeting_id, grower_id) = each(("agm", "cy"), ("nowhere", "ann"))
  expect broken_rule(planned, secretary, db => file_for_ann(edit db, 1, (meeting_id, grower_id)))
    == rule
}

test "a request goes when its grower's membership ends, or its meeting is canceled" {
  var planned = sample_state(:planned)
  file_for_ann(edit planned, 1)
  expect broken_rule(planned, secretary, strike_off_ann)
    == "a former member has no vote at an unfinished meeting"
  expect broken_rule(planned, secretary, db => db.meetings.remove("agm"))
    == "a meeting leaves no stray check-in or request"
}

test "a roll isn't frozen if a stray row has put a stranger on it" {
  var sitting = quorate_state()
  sitting.attendance.put(("agm", "mal"), Moment.epoch())
  (padded, rule) = (sitting.call_roll("agm"), "a saved roll is sound, and counts only members")
  expect broken_rule(sitting, secretary, db => open_motion(edit db, padded)) == rule
  expect broken_rule(sitting, secretary, db => adjourn(edit db, padded)) == rule
}

test "a vote is its grower's own, and a start refuses one that's off the roll" {
  var voting = voting_state()
  borrowed = Vote { direction: Private("ann", Direction.against), source: :secretary }
  expect broken_rule(voting, secretary, db => db.votes.put(("agm", "1", "cy"), borrowed))
    == "a vote is its grower's own, and is on its motion's roll"

  cast(edit voting, "di", :secretary)
  expect not has_valid_votes(State {}, voting)
}

test "an instruction is a member's own, on a motion by name" {
  var planned = sample_state(:planned)
  rule = "an instruction is a member's own, on a motion by name"
  expect broken_rule(planned, "ann", db => instruct(edit db, "ann")) == rule
  planned.motions.put(("agm", "1"), Motion { wording: Wording { title: "Loan", text: "" } })
  expect broken_rule(planned, "ann", db => instruct(edit db, "ann")) == rule

  planned.motions.put(("agm", "1"), Motion { wording: by_name })
  borrowed = Private("bo", Direction.against)
  expect broken_rule(planned, "ann", db => db.instructions.put(("agm", "1", "ann"), borrowed))
    == rule
  instruct(edit planned, "ann")
  expect broken_rule(planned, secretary, strike_off_ann) == rule
}
