// These tests break each rule in `State.rules` on purpose. The mutations never do, so nothing else
// would notice if a rule were weakened or removed.

const secretary = "secretary"

fn grower(name: UserName) -> Grower { Grower { details: GrowerDetails { name, estate: "" } } }

// Returns the name of the rule that stops `user_id` from making this edit, if any does.
fn broken_rule(before: State, user_id: Str, make_edit: fn(edit State)) -> Text? {
  role = if user_id == secretary { Role.secretary } else { Role.member }
  var after = copy before, tx = saved_state.fake_tx(user_id, Moment.epoch(), role.rank())
  make_edit(edit after)
  saved_state.run_rules(before, after, edit tx)
  tx.broken_rule.map(broken => "{broken.text()}")
}

test "only a secretary can set someone else's name" {
  expect broken_rule(State {}, each("ann", secretary), db => db.names.put("ann", "Ann")) is none
  expect broken_rule(State {}, "bo", db => db.names.put("ann", "Ann"))
    == "only a secretary can set someone else's name"
}

test "only a secretary keeps the register" {
  expect broken_rule(State {}, secretary, db => db.growers.put("di", grower("Di"))) is none
  expect broken_rule(State {}, "ann", db => db.growers.put("di", grower("Di")))
    == "only a secretary keeps the records"
}
