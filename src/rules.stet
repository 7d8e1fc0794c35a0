// The rules that every change to the State has to follow.
part of state

pub State is saved_state.Stored {
  keeps_members = true
  keeps_jobs = true
  staff_role = Role.secretary.rank()  // The lowest rank for an export that takes `Staff`.

  // This runs after every change, whichever mutation, job or sign-up made it. If a rule is broken,
  // nothing is saved. A `proved require` has `stet prove` show that no mutation can break it.
  fn rules(before: State, after: State, edit tx: saved_state.Tx) {
    State { names, growers, meetings, attendance, requests, filings, motions, journal } = after
    is_secretary = tx.role >= Role.secretary.rank()

    only_own_name = names.all_changes(before.names, (member_id, _, _) => member_id == tx.user_id)
    tx.guard_rule("only a secretary can set someone else's name", only_own_name or is_secretary)

    leaves_records_alone = growers.all_changes(before.growers, (_, _, _) => false)
      and meetings.all_changes(before.meetings, (_, _, _) => false)
      and attendance.all_changes(before.attendance, (_, _, _) => false)
      and motions.all_changes(before.motions, (_, _, _) => false)
    kept_secretary =
      tx.keeps_rule("only a secretary keeps the records", is_secretary or leaves_records_alone)
    proved require kept_secretary

    is_final = meetings.all_old_rows(before.meetings, meeting => meeting.stage is not :adjourned)
      and requests.all_changes(before.requests, (key, _, _) => before.stage_of(key.0) != :adjourned)
      and motions.all_changes(before.motions, (key, _, _) => before.stage_of(key.0) != :adjourned)
      and journal.all_changes(before.journal, (key, _, _) => before.stage_of(key.0) != :adjourned)
    kept_final = tx.keeps_rule("nothing about an adjourned meeting changes", is_final)
    proved require kept_final

    doors_are_open = attendance.all_changes(before.attendance, (key, _, _) => {
      before.stage_of(key.0) == :in_session
    })

    kept_doors =
      tx.keeps_rule("people come and go only while a meeting is in session", doors_are_open)
    proved require kept_doors

    only_members = attendance.all_changes(
      before.attendance,
      (key, _, now) => now is none or before.is_member(key.1),
    )
      and requests.all_changes(
        before.requests,
        (key, _, now) => now is none or before.is_member(key.1),
      )
    kept_members = tx.keeps_rule("only a member is checked in or files a request", only_members)
    proved require kept_members

    nobody_struck_off = growers.all_changes(before.growers, (_, was, now) => {
      was?.is_member != true or now?.is_member == true
    })

    kept_register = tx.keeps_rule(
      "no membership ends during a meeting",
      nobody_struck_off or not before.has_meeting_in_session(),
    )
    proved require kept_register

    only_own_request =
      requests.all_changes(before.requests, (key, _, _) => before.speaks_for(tx.user_id, key.1))
    kept_own_request = tx.keeps_rule(
      "only its grower or a secretary can change a request",
      only_own_request or is_secretary,
    )
    proved require kept_own_request

    joins_at_back = filings >= before.filings
      and requests.all_changes(before.requests, (_, _, request) => {
        filed = request else return true
        before.filings < filed.number <= filings
      })

    kept_queue = tx.keeps_rule("nobody jumps the queue", joins_at_back)
    proved require kept_queue

    is_frozen = motions.all_changes(before.motions, (_, was, now) => stays_frozen(was, now))
    kept_frozen = tx.keeps_rule("an opened motion keeps its roll and its wording", is_frozen)
    proved require kept_frozen

    opens_soundly = motions.all_changes(before.motions, (_, was, now) => {
      frozen = newly_frozen(was, now) else return true
      frozen.is_sound() and frozen.has_quorum()
    })

    kept_sound = tx.keeps_rule("a motion opens on a sound roll that has a quorum", opens_soundly)
    proved require kept_sound

    matches_hall = motions.all_changes(before.motions, (key, was, now) => {
      frozen = newly_frozen(was, now) else return true
      meetings.has(key.0) and frozen == after.call_roll(key.0)
    })

    tx.guard_rule("a motion's roll is the hall's as it opens", matches_hall)

    keeps_terms = meetings.all_changes(before.meetings, (id, was, now) => {
      was is none
        or was?.details.terms == now?.details.terms
        or before.motions.count_by(it => it.ever_opened, id) == 0
    })

    kept_terms = tx.keeps_rule("the terms are fixed once a motion has opened", keeps_terms)
    proved require kept_terms

    only_grows = journal.all_old_rows(before.journal, _ => false)
    kept_journal = tx.keeps_rule("the journal is only ever added to", only_grows)
    proved require kept_journal
  }
}

fn State.stage_of(self, meeting_id: Str) -> Stage? { @meetings.get(meeting_id)?.stage }

fn State.is_member(self, grower_id: Str) -> Bool { @growers.get(grower_id)?.is_member == true }

fn stays_frozen(was: Motion?, now: Motion?) -> Bool {
  earlier = was else return true
  if earlier.opening is none { return true }
  now is some(later) and later.opening == earlier.opening and later.wording == earlier.wording
}

// Returns the motion's roll if this change is what opens it.
fn newly_frozen(was: Motion?, now: Motion?) -> Roll? {
  if was?.opening is not none { return none }
  now?.opening?.roll
}
