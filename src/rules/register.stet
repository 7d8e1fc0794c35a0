// The rules for names, memberships and the links between accounts and growers.
part of state

fn rules_for_register(before: State, after: State, edit tx: saved_state.Tx, is_secretary: Bool) {
  only_own_name = after.names.all_changes(before.names, (id, _, _) => id == tx.user_id)
  tx.guard_rule("only a secretary can set someone else's name", only_own_name or is_secretary)

  // This isn't an invariant, so that a register which has such a pair can be opened and mended.
  has_distinct_names = after.growers.all_new_values(
    before.growers,
    grower => grower.details.name,
    name => after.growers.count_by(it => it.name, as_read(name)) == 1,
  )
  tx.guard_rule("no grower is given a name that reads like another's", has_distinct_names)

  tx.guard_rule(
    "no grower is given a name or an estate with a line break",
    adds_no_line_break(before, after),
  )

  kept_register = tx.keeps_rule(
    "no membership ends during a meeting",
    keeps_every_member(before, after) or not before.has_meeting_in_session(),
  )
  proved require kept_register

  kept_own_link = tx.keeps_rule(
    "nobody links or unlinks their own account during a meeting",
    keeps_own_link(before, after, tx.user_id) or not before.has_meeting_in_session(),
  )
  proved require kept_own_link
}

fn adds_no_line_break(before: State, after: State) -> Bool {
  after.growers.all_new_values(before.growers, it => it.details.name, name => is_one_line(name))
    and after.growers.all_new_values(before.growers, it => it.details.estate, it => is_one_line(it))
}

fn keeps_every_member(before: State, after: State) -> Bool {
  after.growers.all_changes(before.growers, (_, was, now) => {
    was?.is_member != true or now?.is_member == true
  })
}

fn keeps_own_link(before: State, after: State, account_id: Str) -> Bool {
  after.growers.all_changes(before.growers, (_, was, now) => {
    (was?.account_id == account_id) == (now?.account_id == account_id)
  })
}
