// The rules that span several subjects: who keeps the records, and when those are final.
part of state

fn rules_for_records(before: State, after: State, edit tx: saved_state.Tx, is_secretary: Bool) {
  kept_secretary = tx.keeps_rule(
    "only a secretary keeps the records",
    is_secretary or leaves_records_alone(before, after),
  )
  proved require kept_secretary

  kept_final =
    tx.keeps_rule("nothing about an adjourned meeting changes", leaves_past_alone(before, after))
  proved require kept_final
}

fn leaves_records_alone(before: State, after: State) -> Bool {
  after.growers.all_changes(before.growers, (_, _, _) => false)
    and after.meetings.all_changes(before.meetings, (_, _, _) => false)
    and after.attendance.all_changes(before.attendance, (_, _, _) => false)
    and after.motions.all_changes(before.motions, (_, _, _) => false)
}

fn leaves_past_alone(before: State, after: State) -> Bool {
  after.meetings.all_old_rows(before.meetings, meeting => meeting.stage is not :adjourned)
    and after.requests.all_changes(before.requests, (key, _, _) => not before.is_adjourned(key.0))
    and after.motions.all_changes(before.motions, (key, _, _) => not before.is_adjourned(key.0))
    and after.journal.all_changes(before.journal, (key, _, _) => not before.is_adjourned(key.0))
}
