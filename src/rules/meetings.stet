// The rules for a meeting, from its planning to its adjournment.
part of state

fn rules_for_meetings(before: State, after: State, edit tx: saved_state.Tx) {
  kept_stages = tx.keeps_rule(
    "a meeting is planned, then in session, then adjourned",
    moves_forward(before, after),
  )
  proved require kept_stages

  kept_announcement = tx.keeps_rule(
    "a meeting's day, time and terms are fixed once its doors open",
    keeps_announcement(before, after),
  )
  proved require kept_announcement

  kept_day = tx.keeps_rule(
    "the doors open only on the meeting's day",
    opens_on_its_day(before, after, tx.now),
  )
  proved require kept_day

  kept_last_roll = tx.keeps_rule(
    "a meeting's last roll is the hall's as it adjourns",
    adjourns_on_halls_roll(before, after),
  )
  proved require kept_last_roll

  kept_business = tx.keeps_rule(
    "a meeting isn't adjourned while a motion is open",
    finishes_its_business(before, after),
  )
  proved require kept_business
}

fn moves_forward(before: State, after: State) -> Bool {
  after.meetings.all_changes(before.meetings, (_, was, now) => may_follow(was?.stage, now?.stage))
}

// A meeting has no stage before it's planned, or once it's canceled.
table may_follow(was: Stage?, now: Stage?) -> Bool {
  none              | some(:planned)                        => true
  some(:planned)    | none or some(:planned) or some(:in_session) => true
  some(:in_session) | some(:in_session) or some(:adjourned) => true
  _                 | _                                     => false
}

// Only the title and the place may differ, from the very change that opens the doors.
fn keeps_announcement(before: State, after: State) -> Bool {
  after.meetings.all_changes(before.meetings, (_, was, now) => {
    (some(earlier), some(later)) = (was, now) else return true
    (title, place) = (later.details.title, later.details.place)
    later.stage is :planned or later.details == MeetingDetails { ..earlier.details, title, place }
  })
}

fn opens_on_its_day(before: State, after: State, moment: Moment) -> Bool {
  after.meetings.all_changes(before.meetings, (_, was, now) => {
    is_opening = was?.stage != :in_session and now?.stage == :in_session
    not is_opening or now?.details.day == france.day_at(moment)
  })
}

fn adjourns_on_halls_roll(before: State, after: State) -> Bool {
  after.meetings.all_changes(before.meetings, (id, was, now) => {
    last_roll = now?.last_roll else return true
    was is not none and last_roll == before.call_roll(id)
  })
}

fn finishes_its_business(before: State, after: State) -> Bool {
  after.meetings.all_changes(before.meetings, (id, _, now) => {
    now?.stage != :adjourned or after.motions.count_by(it => it.open, id) == 0
  })
}
