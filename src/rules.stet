// The rules that every change to the State has to follow.
part of state

pub State is saved_state.Stored {
  keeps_members = true
  keeps_jobs = true
  staff_role = Role.secretary.rank()  // The lowest rank for an export that takes `Staff`.

  // This runs after every change, whichever mutation, job or sign-up made it. If a rule is broken,
  // nothing is saved. A `proved require` has `stet prove` show that no mutation can break it.
  fn rules(before: State, after: State, edit tx: saved_state.Tx) {
    State { names, growers, meetings, attendance, requests, filings } = after
    is_secretary = tx.role >= Role.secretary.rank()

    only_own_name = names.all_changes(before.names, (member_id, _, _) => member_id == tx.user_id)
    tx.guard_rule("only a secretary can set someone else's name", only_own_name or is_secretary)

    leaves_records_alone = growers.all_changes(before.growers, (_, _, _) => false)
      and meetings.all_changes(before.meetings, (_, _, _) => false)
      and attendance.all_changes(before.attendance, (_, _, _) => false)
    kept_secretary =
      tx.keeps_rule("only a secretary keeps the records", is_secretary or leaves_records_alone)
    proved require kept_secretary

    is_final = meetings.all_old_rows(before.meetings, meeting => meeting.stage is not :adjourned)
      and requests.all_changes(before.requests, (key, _, _) => before.stage_of(key.0) != :adjourned)
    kept_final = tx.keeps_rule("nothing about an adjourned meeting changes", is_final)
    proved require kept_final

    doors_are_open = attendance.all_changes(before.attendance, (key, _, _) => {
      before.stage_of(key.0) == :in_session
    })

    kept_doors =
      tx.keeps_rule("people come and go only while a meeting is in session", doors_are_open)
    proved require kept_doors

    only_own_request =
      requests.all_changes(before.requests, (key, _, _) => before.speaks_for(tx.user_id, key.1))
    kept_own_request = tx.keeps_rule(
      "only its grower or a secretary can change a request",
      only_own_request or is_secretary,
    )
    proved require kept_own_request

    joins_at_back = filings >= before.filings
      and requests.all_changes(before.requests, (_, _, request) => {
        filed = request else return true
        before.filings < filed.number <= filings
      })

    kept_queue = tx.keeps_rule("nobody jumps the queue", joins_at_back)
    proved require kept_queue
  }
}

fn State.stage_of(self, meeting_id: Str) -> Stage? { @meetings.get(meeting_id)?.stage }
