// Who may see and do what. An export that's only for secretaries takes `Staff`. Every other one
// asks here, and doesn't test the user itself.
import calls
import server/backend { User }
import ./roles { Role }
import ./state { Meeting, State }

// Someone who may see the cooperative's business. Only this module can make one. A secretary
// needn't be a grower.
pub check Viewer { pub readonly grower_id: Text?, pub readonly is_secretary: Bool }

pub fn viewer(db: State, user: User) -> Viewer {
  grower_id = db.growers.find(it => it.account, user.id).map(found => copy found.0)
  is_secretary = user.role >= Role.secretary.rank()
  if grower_id is none and not is_secretary {
    fail calls.forbidden("Ask the secretary to link your account to your name on the register.")
  }

  Viewer { grower_id, is_secretary }
}

pub fn Viewer.meeting(self, db: State, id: Str) -> Meeting { find_meeting(db, id) }

// Each mutation that changes something about a meeting gets it from here.
pub fn unfinished_meeting(db: State, id: Str) -> Meeting {
  meeting = find_meeting(db, id)
  if meeting.stage is :adjourned { fail calls.invalid("This meeting has been adjourned.") }
  meeting
}

pub fn meeting_in_session(db: State, id: Str) -> Meeting {
  meeting = unfinished_meeting(db, id)
  if meeting.stage is :planned { fail calls.invalid("The doors haven't been opened yet.") }
  meeting
}

fn find_meeting(db: State, id: Str) -> Meeting {
  db.meetings.get(id)
    else fail calls.not_found("There's no such meeting. It may have been canceled.")
}
