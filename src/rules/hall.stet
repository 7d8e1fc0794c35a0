// The rules for what a roll is worked out from, which is the check-ins and the requests.
part of state

fn rules_for_hall(before: State, after: State, edit tx: saved_state.Tx, is_secretary: Bool) {
  kept_members = tx.keeps_rule(
    "only a member is checked in or files a request",
    admits_only_members(before, after),
  )
  proved require kept_members

  kept_doors = tx.keeps_rule(
    "people come and go only while a meeting is in session",
    uses_open_doors(before, after),
  )
  proved require kept_doors

  kept_own_request = tx.keeps_rule(
    "only its grower or a secretary can change a request",
    is_secretary or changes_only_own_request(before, after, tx.user_id),
  )
  proved require kept_own_request

  kept_queue = tx.keeps_rule("nobody jumps the queue", files_at_back(before, after))
  proved require kept_queue
}

fn admits_only_members(before: State, after: State) -> Bool {
  arrivals_are_members = after.attendance.all_changes(before.attendance, (key, _, now) => {
    now is none or before.is_member(key.1)
  })

  filers_are_members = after.requests.all_changes(before.requests, (key, _, now) => {
    now is none or before.is_member(key.1)
  })

  arrivals_are_members and filers_are_members
}

fn uses_open_doors(before: State, after: State) -> Bool {
  after.attendance.all_changes(before.attendance, (key, _, _) => {
    before.meetings.get(key.0)?.stage == :in_session
  })
}

fn changes_only_own_request(before: State, after: State, account_id: Str) -> Bool {
  after.requests.all_changes(before.requests, (key, _, _) => before.speaks_for(account_id, key.1))
}

fn files_at_back(before: State, after: State) -> Bool {
  has_new_numbers = after.requests.all_changes(before.requests, (_, _, now) => {
    request = now else return true
    before.filings < request.number <= after.filings
  })

  has_new_numbers and after.filings >= before.filings
}
