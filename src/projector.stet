// What the hall's projector shows. It's one query, so that all its figures are from one moment.
import server/backend { User }
import server/private_rows
import ./access
import ./motions { Motion }
import ./roll { Headcount }
import ./state { MeetingDetails, Stage, State }

pub data Screen {
  details: MeetingDetails,
  stage: Stage,
  headcount: Headcount?,  // once the doors open
  motion: Motion?,        // the one that opened last

  // How many votes are cast, while that motion is open by name. Any grower can open this screen, so
  // it isn't told which way they went until the closing.
  cast: Int?,
}

export query screen(user: User, db: State, id: Text) -> Screen {
  claim succeeds == (may_look(db, user) and db.meetings.row(id) is not none)

  // These say what every field is, and none of them depends on who asks.
  claim if succeeds and db.meetings.row(id) is some(row) {
    result.details == row.details
      and result.stage == row.stage
      and (result.headcount is none) == (row.stage is :planned)
  }

  // The roll's own page is sent this same headcount.
  claim if succeeds and result.headcount is some(count) {
    count == db.roll_in_force(id).headcount()
  }

  claim if succeeds {
    result.motion == motions.latest(db, id) and motions.may_be_latest(result.motion, db, id)
  }

  claim if succeeds {
    if result.motion is some(shown) and shown.wording.method is :by_name and shown.tally is none {
      result.cast == db.votes.count_under((id, shown.id))
    } else {
      result.cast is none
    }
  }

  // It reads no vote and no instruction, so it has no count but the one that a closing has saved.
  claim never uses private_rows.read_as except [state.State.call_roll]

  viewer = access.viewer(db, user)
  meeting = viewer.meeting(db, id)
  motion = motions.latest(db, id)
  Screen {
    details: meeting.details,
    stage: meeting.stage,
    headcount: if meeting.stage is :planned { none } else { viewer.roll(db, id).headcount() },
    motion,
    cast: if motion is some(shown) and shown.wording.method is :by_name and shown.tally is none {
      db.votes.count_under((id, shown.id))
    } else {
      none
    },
  }
}

// ## The words that the claims use

spec fn may_look(db: State, user: User) -> Bool {
  access.is_officer(user.role) or any id: Text { access.is_account_of(db, user.id, id) }
}
