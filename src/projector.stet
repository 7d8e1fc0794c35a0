// What the hall's projector shows. It's one query, so that all its figures are from one moment.
import server/backend { User }
import ./access
import ./motions { Motion }
import ./roll { Headcount }
import ./state { MeetingDetails, Stage, State }

pub data Screen {
  details: MeetingDetails,
  stage: Stage,
  headcount: Headcount?,  // once the doors open
  motion: Motion?,        // the one that opened last

  // How many votes are cast, while that motion is open by name. Any grower can open this screen, so
  // it isn't told which way they went until the closing.
  cast: Int?,
}

export query screen(user: User, db: State, id: Text) -> Screen {
  viewer = access.viewer(db, user)
  meeting = viewer.meeting(db, id)
  motion = motions.latest(db, id)
  Screen {
    details: meeting.details,
    stage: meeting.stage,
    headcount: if meeting.stage is :planned { none } else { viewer.roll(db, id).headcount() },
    motion,
    cast: if motion is some(shown) and shown.wording.method is :by_name and shown.tally is none {
      db.votes.count_under((id, shown.id))
    } else {
      none
    },
  }
}
