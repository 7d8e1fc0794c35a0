// What the buttons that save a choice share.
//
// A button whose handler awaits a call drops its own presses until that's answered, so an earlier
// choice could win. These buttons start an action that says `overlap if running` instead, and a
// tab's mutations are then sent in the order pressed. Until the answer comes, they're drawn from
// the calls that are pending.
import calls { CallError }

// The server's refusal gives just the reason, and stays on the page after a later press is saved.
pub fn unsaved(subject: Str, button: Str, error: CallError) -> CallError {
  message: Text = if error.kind is :uncertain {
    "The choice for {subject}, “{button}”, may or may not have been saved. Please check."
  } else {
    "The choice for {subject}, “{button}”, wasn't saved. {error.message}"
  }

  CallError { ..error, message }
}
