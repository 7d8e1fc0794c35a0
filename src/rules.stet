// The rules that every change to the State has to follow.
part of state

pub State is saved_state.Stored {
  keeps_members = true
  keeps_jobs = true
  staff_role = Role.secretary.rank()  // The lowest rank for an export that takes `Staff`.

  // This runs after every change, whichever mutation, job or sign-up made it. If a rule is broken,
  // nothing is saved. A `proved require` has `stet prove` show that no mutation can break it.
  fn rules(before: State, after: State, edit tx: saved_state.Tx) {
    is_secretary = tx.role >= Role.secretary.rank()

    only_own_name = after.names.all_changes(before.names, (id, _, _) => id == tx.user_id)
    tx.guard_rule("only a secretary can set someone else's name", only_own_name or is_secretary)

    // This isn't an invariant, so that a register which has such a pair can be opened and mended.
    has_distinct_names = after.growers.all_new_values(
      before.growers,
      grower => grower.details.name,
      name => after.growers.count_by(it => it.name, as_read(name)) == 1,
    )
    tx.guard_rule("no grower is given a name that reads like another's", has_distinct_names)

    tx.guard_rule(
      "no grower is given a name or an estate with a line break",
      adds_no_line_break(before, after),
    )

    kept_secretary = tx.keeps_rule(
      "only a secretary keeps the records",
      is_secretary or leaves_records_alone(before, after),
    )
    proved require kept_secretary

    kept_own_request = tx.keeps_rule(
      "only its grower or a secretary can change a request",
      is_secretary or changes_only_own_request(before, after, tx.user_id),
    )
    proved require kept_own_request

    kept_members = tx.keeps_rule(
      "only a member is checked in or files a request",
      admits_only_members(before, after),
    )
    proved require kept_members

    kept_register = tx.keeps_rule(
      "no membership ends during a meeting",
      keeps_every_member(before, after) or not before.has_meeting_in_session(),
    )
    proved require kept_register

    kept_queue = tx.keeps_rule("nobody jumps the queue", files_at_back(before, after))
    proved require kept_queue

    kept_doors = tx.keeps_rule(
      "people come and go only while a meeting is in session",
      uses_open_doors(before, after),
    )
    proved require kept_doors

    kept_final =
      tx.keeps_rule("nothing about an adjourned meeting changes", leaves_past_alone(before, after))
    proved require kept_final

    kept_stages = tx.keeps_rule(
      "a meeting is planned, then in session, then adjourned",
      moves_forward(before, after),
    )
    proved require kept_stages

    kept_last_roll = tx.keeps_rule(
      "a meeting's last roll is the hall's as it adjourns",
      adjourns_on_halls_roll(before, after),
    )
    proved require kept_last_roll

    kept_business = tx.keeps_rule(
      "a meeting isn't adjourned while a motion is open",
      finishes_its_business(before, after),
    )
    proved require kept_business

    kept_voting = tx.keeps_rule(
      "a motion is opened and counted only in session",
      votes_in_session(before, after),
    )
    proved require kept_voting

    kept_closed = tx.keeps_rule("a counted motion stays closed", stays_closed(before, after))
    proved require kept_closed

    kept_frozen =
      tx.keeps_rule("an opened motion keeps its roll and its wording", stays_frozen(before, after))
    proved require kept_frozen

    kept_sound = tx.keeps_rule(
      "a motion opens on a sound roll that has a quorum",
      opens_soundly(before, after),
    )
    proved require kept_sound

    kept_two_thirds = tx.keeps_rule(
      "a two-thirds motion opens needing two thirds of its whole roll",
      needs_whole_roll(before, after),
    )
    proved require kept_two_thirds

    kept_announcement = tx.keeps_rule(
      "a meeting's day, time and terms are fixed once its doors open",
      keeps_announcement(before, after),
    )
    proved require kept_announcement

    kept_day = tx.keeps_rule(
      "the doors open only on the meeting's day",
      opens_on_its_day(before, after, tx.now),
    )
    proved require kept_day

    kept_journal = tx.keeps_rule(
      "the journal is only ever added to",
      after.journal.all_old_rows(before.journal, _ => false),
    )
    proved require kept_journal

    kept_journal_short = tx.keeps_rule(
      "a grower can't fill or forge the journal",
      is_secretary or spares_journal(before, after, tx.user_id),
    )
    proved require kept_journal_short

    kept_signature = tx.keeps_rule(
      "a linked account signs the journal with its grower's name",
      signs_as_grower(before, after, tx.user_id),
    )
    proved require kept_signature

    kept_own_link = tx.keeps_rule(
      "nobody links or unlinks their own account during a meeting",
      keeps_own_link(before, after, tx.user_id) or not before.has_meeting_in_session(),
    )
    proved require kept_own_link

    kept_links = tx.keeps_rule(
      "a link that changes is in the journal of every meeting in session",
      journals_links(before, after),
    )
    proved require kept_links

    kept_hall =
      tx.keeps_rule("a motion's roll is the hall's as it opens", matches_hall(before, after))
    proved require kept_hall

    kept_voters = tx.keeps_rule(
      "a vote by name is cast in session, for someone on the frozen roll",
      casts_on_frozen_roll(before, after),
    )
    proved require kept_voters

    kept_holder = tx.keeps_rule(
      "a vote is cast by its holder while the motion is open, or by a secretary",
      casts_with_authority(before, after, tx.user_id, is_secretary),
    )
    proved require kept_holder

    kept_sum = tx.keeps_rule(
      "the count of a motion by name is the sum of its votes",
      counts_its_votes(before, after),
    )
    proved require kept_sum

    kept_own_instruction = tx.keeps_rule(
      "only a member or a secretary changes that member's instruction",
      gives_own_instructions(before, after, tx.user_id, is_secretary),
    )
    proved require kept_own_instruction

    kept_deadline = tx.keeps_rule(
      "an instruction changes only until its motion opens, or its meeting adjourns",
      instructs_beforehand(before, after),
    )
    proved require kept_deadline

    kept_wording = tx.keeps_rule(
      "an instruction doesn't outlast the wording that it was given on",
      drops_stale_instructions(before, after),
    )
    proved require kept_wording

    kept_instructions = tx.keeps_rule(
      "a carried vote goes as its grower instructed",
      follows_instructions(before, after),
    )
    proved require kept_instructions

    // No mutation can make the rows invalid.
    if not tx.skips_proof {
      proved require if before.is_valid() { after.is_valid() }
    }
  }

  // This runs after every change too, and on all of the rows when a new release starts.
  fn invariants(before: State, after: State, edit checks: saved_state.Checks) {
    checks.guard_rule(
      "a check-in is a member's, at a meeting that has begun",
      has_valid_check_ins(before, after),
    )
    checks.guard_rule(
      "a request is a member's own, for a meeting that exists",
      has_valid_requests(before, after),
    )
    checks.guard_rule(
      "a former member has no vote at an unfinished meeting",
      forgets_leavers(before, after),
    )
    checks.guard_rule(
      "a meeting leaves no stray check-in or request",
      leaves_no_strays(before, after),
    )
    checks.guard_rule(
      "a saved roll is sound, and counts only members",
      has_valid_rolls(before, after),
    )
    checks.guard_rule(
      "a vote is its grower's own, and is on its motion's roll",
      has_valid_votes(before, after),
    )
    checks.guard_rule(
      "an instruction is a member's own, on a motion by name",
      has_valid_instructions(before, after),
    )

    // Those checks let through only valid rows. The first two lines are steps toward the third.
    spec has_passed = before.is_valid() and checks.have_passed()
    proved require if has_passed {
      every key: (Text, Text) { is_valid_roll(after.motions.row(key)?.opening?.roll) }
    }

    proved require if has_passed {
      every id: Text { is_valid_roll(after.meetings.row(id)?.last_roll) }
    }

    proved require if has_passed { after.is_valid() }
  }
}

fn adds_no_line_break(before: State, after: State) -> Bool {
  after.growers.all_new_values(before.growers, it => it.details.name, name => is_one_line(name))
    and after.growers.all_new_values(before.growers, it => it.details.estate, it => is_one_line(it))
}

fn leaves_records_alone(before: State, after: State) -> Bool {
  after.growers.all_changes(before.growers, (_, _, _) => false)
    and after.meetings.all_changes(before.meetings, (_, _, _) => false)
    and after.attendance.all_changes(before.attendance, (_, _, _) => false)
    and after.motions.all_changes(before.motions, (_, _, _) => false)
}

fn changes_only_own_request(before: State, after: State, account_id: Str) -> Bool {
  after.requests.all_changes(before.requests, (key, _, _) => before.speaks_for(account_id, key.1))
}

// A change adds at most one entry, in the caller's name and about a request. After 20 of those it
// has to use up a request, so they can't go on without a secretary.
fn spares_journal(before: State, after: State, account_id: Str) -> Bool {
  is_withdrawal = after.requests.size() < before.requests.size()
  has_own_entries = after.journal.all_changes(before.journal, (key, _, now) => {
    now is some(entry)
      and entry.account_id == account_id
      and entry.event is :request_changed(_)
      and (is_withdrawal or before.moves_made(key.0, account_id) < 20)
  })

  has_own_entries and after.journal.size() <= before.journal.size() + 1
}

// Anyone can give their account any name, but only a secretary writes the register.
fn signs_as_grower(before: State, after: State, account_id: Str) -> Bool {
  (_, grower) = before.growers.find(it => it.account, account_id) else return true
  after.journal.all_changes(before.journal, (_, _, now) => now?.recorded_by == grower.details.name)
}

fn keeps_own_link(before: State, after: State, account_id: Str) -> Bool {
  after.growers.all_changes(before.growers, (_, was, now) => {
    (was?.account_id == account_id) == (now?.account_id == account_id)
  })
}

// Swapping one account for another takes both entries.
fn journals_links(before: State, after: State) -> Bool {
  after.growers.all_changes(before.growers, (_, was, now) => {
    if was?.account_id == now?.account_id { return true }
    if was is some(earlier) and earlier.account_id is not none {
      if not tells_every_session(before, after, :account_unlinked(earlier.details.name)) {
        return false
      }
    }

    later = now else return true
    later.account_id is none
      or tells_every_session(before, after, :account_linked(later.details.name))
  })
}

fn tells_every_session(before: State, after: State, event: Event) -> Bool {
  claim result == every id in before.meetings_in_session() { has_gained(before, after, id, event) }

  before.meetings_in_session().all(id => tells_meeting(before, after, id, event))
}

fn tells_meeting(before: State, after: State, meeting_id: Str, event: Event) -> Bool {
  claim result == has_gained(before, after, meeting_id, event)

  after.journal.all().under(meeting_id).keys().any(key => {
    not before.journal.has(key) and after.journal.get(key)?.event == event
  })
}

// The meeting's journal has an entry for this event that it didn't have before.
pub spec fn has_gained(before: State, after: State, meeting_id: Str, event: Event) -> Bool {
  any id: Text {
    before.journal.row((meeting_id, id)) is none
      and after.journal.row((meeting_id, id))?.event == event
  }
}

fn admits_only_members(before: State, after: State) -> Bool {
  arrivals_are_members = after.attendance.all_changes(before.attendance, (key, _, now) => {
    now is none or before.is_member(key.1)
  })

  filers_are_members = after.requests.all_changes(before.requests, (key, _, now) => {
    now is none or before.is_member(key.1)
  })

  arrivals_are_members and filers_are_members
}

fn keeps_every_member(before: State, after: State) -> Bool {
  after.growers.all_changes(before.growers, (_, was, now) => {
    was?.is_member != true or now?.is_member == true
  })
}

fn files_at_back(before: State, after: State) -> Bool {
  has_new_numbers = after.requests.all_changes(before.requests, (_, _, now) => {
    request = now else return true
    before.filings < request.number <= after.filings
  })

  has_new_numbers and after.filings >= before.filings
}

fn uses_open_doors(before: State, after: State) -> Bool {
  after.attendance.all_changes(before.attendance, (key, _, _) => {
    before.meetings.get(key.0)?.stage == :in_session
  })
}

fn moves_forward(before: State, after: State) -> Bool {
  after.meetings.all_changes(before.meetings, (_, was, now) => may_follow(was?.stage, now?.stage))
}

// A meeting has no stage before it's planned, or once it's canceled.
table may_follow(was: Stage?, now: Stage?) -> Bool {
  none              | some(:planned)                        => true
  some(:planned)    | none or some(:planned) or some(:in_session) => true
  some(:in_session) | some(:in_session) or some(:adjourned) => true
  _                 | _                                     => false
}

fn adjourns_on_halls_roll(before: State, after: State) -> Bool {
  after.meetings.all_changes(before.meetings, (id, was, now) => {
    last_roll = now?.last_roll else return true
    was is not none and last_roll == before.call_roll(id)
  })
}

fn finishes_its_business(before: State, after: State) -> Bool {
  after.meetings.all_changes(before.meetings, (id, _, now) => {
    now?.stage != :adjourned or after.motions.count_by(it => it.open, id) == 0
  })
}

fn leaves_past_alone(before: State, after: State) -> Bool {
  after.meetings.all_old_rows(before.meetings, meeting => meeting.stage is not :adjourned)
    and after.requests.all_changes(before.requests, (key, _, _) => not before.is_adjourned(key.0))
    and after.motions.all_changes(before.motions, (key, _, _) => not before.is_adjourned(key.0))
    and after.journal.all_changes(before.journal, (key, _, _) => not before.is_adjourned(key.0))
}

fn votes_in_session(before: State, after: State) -> Bool {
  after.motions.all_changes(before.motions, (key, _, now) => {
    now?.opening is none or before.meetings.get(key.0)?.stage == :in_session
  })
}

fn stays_closed(before: State, after: State) -> Bool {
  after.motions.all_changes(
    before.motions,
    (_, was, now) => was?.tally is none or now?.tally is not none,
  )
}

fn stays_frozen(before: State, after: State) -> Bool {
  after.motions.all_changes(before.motions, (_, was, now) => {
    earlier = was else return true
    if earlier.opening is none { return true }
    now is some(later) and later.opening == earlier.opening and later.wording == earlier.wording
  })
}

fn opens_soundly(before: State, after: State) -> Bool {
  after.motions.all_changes(before.motions, (_, was, now) => {
    frozen = newly_frozen(was, now) else return true
    frozen.is_sound() and frozen.has_quorum()
  })
}

fn needs_whole_roll(before: State, after: State) -> Bool {
  after.motions.all_changes(before.motions, (_, was, now) => {
    newly_frozen(was, now) is none
      or now?.wording.majority == :simple
      or now?.opening?.two_thirds_of == :whole_roll
  })
}

fn matches_hall(before: State, after: State) -> Bool {
  after.motions.all_changes(before.motions, (key, was, now) => {
    frozen = newly_frozen(was, now) else return true
    after.meetings.has(key.0) and frozen == after.call_roll(key.0)
  })
}

// Only the title and the place may differ, from the very change that opens the doors.
fn keeps_announcement(before: State, after: State) -> Bool {
  after.meetings.all_changes(before.meetings, (_, was, now) => {
    (some(earlier), some(later)) = (was, now) else return true
    (title, place) = (later.details.title, later.details.place)
    later.stage is :planned or later.details == MeetingDetails { ..earlier.details, title, place }
  })
}

fn opens_on_its_day(before: State, after: State, moment: Moment) -> Bool {
  after.meetings.all_changes(before.meetings, (_, was, now) => {
    is_opening = was?.stage != :in_session and now?.stage == :in_session
    not is_opening or now?.details.day == france.day_at(moment)
  })
}

fn State.is_adjourned(self, meeting_id: Str) -> Bool {
  @meetings.get(meeting_id)?.stage == :adjourned
}

fn State.is_member(self, grower_id: Str) -> Bool { @growers.get(grower_id)?.is_member == true }

// Returns the motion's roll if this change is what opens it.
fn newly_frozen(was: Motion?, now: Motion?) -> Roll? {
  if was?.opening is not none { return none }
  now?.opening?.roll
}
