// What the hall's projector shows. It's one query, so that all its figures are from one moment.
import server/backend { User }
import ./access
import ./roll { Headcount }
import ./state { MeetingDetails, Stage, State }

// There's no headcount until the doors open.
pub data Screen { details: MeetingDetails, stage: Stage, headcount: Headcount? }

export query screen(user: User, db: State, id: Text) -> Screen {
  viewer = access.viewer(db, user)
  meeting = viewer.meeting(db, id)
  Screen {
    details: meeting.details,
    stage: meeting.stage,
    headcount: if meeting.stage is :planned { none } else { viewer.roll(db, id).headcount() },
  }
}
