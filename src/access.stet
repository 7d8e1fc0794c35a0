// Who may see and do what. An export that's only for secretaries takes `Staff`. Every other one
// asks here, and doesn't test the user itself.
import calls
import server/backend { User }
import ./roles { Role }

// Someone who may see the cooperative's business. Only this module can make one.
pub check Viewer { pub readonly is_secretary: Bool }

pub fn viewer(user: User) -> Viewer {
  is_secretary = user.role >= Role.secretary.rank()
  if not is_secretary {
    fail calls.forbidden("Ask the secretary to link your account to your name on the register.")
  }

  Viewer { is_secretary }
}
