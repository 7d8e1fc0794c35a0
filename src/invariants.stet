// What's true of all the saved rows, and the checks by which `State.invariants` tests that.
part of state

pub spec fn State.is_valid(self) -> Bool {
  check_ins = every key: (Text, Text) { @attendance.row(key) is none or @is_valid_check_in(key) }
  requests = every key: (Text, Text) {
    if @requests.row(key) is some(request) { @is_valid_request(key, request) }
  }

  motion_rolls = every key: (Text, Text) {
    if @motions.row(key)?.opening is some(opening) { opening.roll.is_valid() }
  }

  last_rolls = every id: Text {
    if @meetings.row(id)?.last_roll is some(last_roll) { last_roll.is_valid() }
  }

  check_ins and requests and motion_rolls and last_rolls
}

pub proof fn new_state_is_valid() { claim State {}.is_valid() }

// The rows of an adjourned meeting outlast a membership.
fn State.is_valid_check_in(self, key: (Text, Text)) -> Bool {
  @is_adjourned(key.0) or (@meetings.get(key.0)?.stage == :in_session and @is_member(key.1))
}

fn State.is_valid_request(self, key: (Text, Text), request: Request) -> Bool {
  @meetings.has(key.0)
    and (@is_adjourned(key.0) or @is_member(key.1))
    and request.choices.owner == key.1
    and request.number <= @filings
}

fn is_valid_roll(saved: Roll?) -> Bool {
  claim if saved is some(checked) { result == checked.is_valid() } else { result }

  frozen = saved else return true
  frozen.is_sound() and frozen.counts_only_members()
}

// ## The checks, which look only at what has changed

fn has_valid_check_ins(before: State, after: State) -> Bool {
  after.attendance.all_changes(
    before.attendance,
    (key, _, now) => now is none or after.is_valid_check_in(key),
  )
}

fn has_valid_requests(before: State, after: State) -> Bool {
  after.filings >= before.filings and after.requests.all_changes(before.requests, (key, _, now) => {
    request = now else return true
    after.is_valid_request(key, request)
  })
}

fn forgets_leavers(before: State, after: State) -> Bool {
  after.growers.all_changes(before.growers, (grower_id, _, _) => {
    after.is_member(grower_id) or after.meetings.all().keys().all(id => {
      after.is_adjourned(id)
        or not (after.attendance.has((id, grower_id)) or after.requests.has((id, grower_id)))
    })
  })
}

fn leaves_no_strays(before: State, after: State) -> Bool {
  after.meetings.all_changes(before.meetings, (id, was, now) => {
    earlier = was else return true
    later = now else return earlier.stage is :planned and after.requests.count_under(id) == 0
    Int(later.stage) >= Int(earlier.stage)
  })
}

fn has_valid_rolls(before: State, after: State) -> Bool {
  after.motions.all_changes(before.motions, (_, _, now) => is_valid_roll(now?.opening?.roll))
    and after.meetings.all_changes(before.meetings, (_, _, now) => is_valid_roll(now?.last_roll))
}

// An opened motion never changes its roll or goes, so only the votes need looking at.
fn has_valid_votes(before: State, after: State) -> Bool {
  after.votes.all_changes(before.votes, (key, _, now) => {
    vote = now else return true
    vote.direction.owner == key.2 and after.holder_of(key) is not none
  })
}

// `State.rules` has a motion's instructions go when it's reworded or removed.
fn has_valid_instructions(before: State, after: State) -> Bool {
  are_valid = after.instructions.all_changes(before.instructions, (key, _, now) => {
    instruction = now else return true
    instruction.owner == key.2
      and after.motions.read((key.0, key.1), motion => motion.wording.method) == :by_name
      and (after.is_adjourned(key.0) or after.is_member(key.2))
  })

  are_valid and after.growers.all_changes(before.growers, (grower_id, _, _) => {
    after.is_member(grower_id) or after.motions.all().keys().all(key => {
      after.is_adjourned(key.0) or not after.instructions.has((key.0, key.1, grower_id))
    })
  })
}
