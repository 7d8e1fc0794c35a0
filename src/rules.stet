// The rules that every change to the State has to follow. Each subject has a file in rules/.
part of state

pub State is saved_state.Stored {
  keeps_members = true
  keeps_jobs = true
  staff_role = Role.secretary.rank()  // The lowest rank for an export that takes `Staff`.

  // This runs after every change, whichever mutation, job or sign-up made it. If a rule is broken,
  // nothing is saved. A `proved require` has `stet prove` show that no mutation can break it.
  fn rules(before: State, after: State, edit tx: saved_state.Tx) {
    is_secretary = tx.role >= Role.secretary.rank()
    rules_for_records(before, after, edit tx, is_secretary)
    rules_for_register(before, after, edit tx, is_secretary)
    rules_for_meetings(before, after, edit tx)
    rules_for_hall(before, after, edit tx, is_secretary)
    rules_for_motions(before, after, edit tx)
    rules_for_votes(before, after, edit tx, is_secretary)
    rules_for_instructions(before, after, edit tx, is_secretary)
    rules_for_journal(before, after, edit tx, is_secretary)

    // No mutation can make the rows invalid.
    if not tx.skips_proof {
      proved require if before.is_valid() { after.is_valid() }
    }
  }

  // This runs after every change too, and on all of the rows when a new release starts.
  fn invariants(before: State, after: State, edit checks: saved_state.Checks) {
    checks.guard_rule(
      "a check-in is a member's, at a meeting that has begun",
      has_valid_check_ins(before, after),
    )
    checks.guard_rule(
      "a request is a member's own, for a meeting that exists",
      has_valid_requests(before, after),
    )
    checks.guard_rule(
      "a former member has no vote at an unfinished meeting",
      forgets_leavers(before, after),
    )
    checks.guard_rule(
      "a meeting leaves no stray check-in or request",
      leaves_no_strays(before, after),
    )
    checks.guard_rule(
      "a saved roll is sound, and counts only members",
      has_valid_rolls(before, after),
    )
    checks.guard_rule(
      "a vote is its grower's own, and is on its motion's roll",
      has_valid_votes(before, after),
    )
    checks.guard_rule(
      "an instruction is a member's own, on a motion by name",
      has_valid_instructions(before, after),
    )

    // Those checks let through only valid rows. The first two lines are steps toward the third.
    spec has_passed = before.is_valid() and checks.have_passed()
    proved require if has_passed {
      every key: (Text, Text) { is_valid_roll(after.motions.row(key)?.opening?.roll) }
    }

    proved require if has_passed {
      every id: Text { is_valid_roll(after.meetings.row(id)?.last_roll) }
    }

    proved require if has_passed { after.is_valid() }
  }
}
