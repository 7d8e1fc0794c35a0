// The secretary's buttons for a meeting that hasn't been adjourned.
import calls
import icons { Icon }
import locale
import router
import widgets/dialog
import widgets/menus { MenuItem }
import ../../src/meetings { Meeting }
import ../../src/state { MeetingDetails }
import ./layout { MoreMenu }
import ./meeting_forms { EditMeetingDialog }

pub view MeetingControls(meeting: Meeting) {
  live decision = calls.deciding_on(meeting)
  var is_editing = false

  action open_doors() {
    skip if running

    is_sure = await dialog.confirm(
      "Open the doors?",
      detail: describe_opening(meeting.details),
      accept: "Open them",
    )

    if not is_sure { return }
    await Server.meetings.open_doors(@decision.seen)
    router.push("/meetings/{meeting.id}/door")
  }

  action adjourn() {
    skip if running

    is_sure = await dialog.confirm(
      "Adjourn the meeting?",
      detail: "Nothing about it can be changed afterward.",
      accept: "Adjourn it",
      is_destructive: true,
    )

    if is_sure { await Server.meetings.adjourn(@decision.seen) }
  }

  action cancel() {
    skip if running

    is_sure = await dialog.confirm(
      "Cancel this meeting?",
      detail: "Any requests for proxies go with it, and so do any instructions on its motions.",
      accept: "Cancel it",
      decline: "Keep it",
      is_destructive: true,
    )

    if not is_sure { return }
    await Server.meetings.cancel(@decision.seen)
    router.push("/")
  }

  <div class="row screen-only">
    if meeting.stage is :planned {
      <button on.click={open_doors()}><Icon name={icons.door_open}/>"Open the doors"</button>
    } else {
      <button on.click={adjourn()}><Icon name={icons.door_closed}/>"Adjourn"</button>
    }
    <MoreMenu subject="this meeting">
      <MenuItem on.click={@is_editing = true}>"Edit the details"</MenuItem>
      if meeting.stage is :planned {
        <MenuItem on.click={cancel()}>"Cancel the meeting"</MenuItem>
      }
    </MoreMenu>
  </div>
  if @is_editing {
    <EditMeetingDialog meeting={meeting} on.close={@is_editing = false}/>
  }
}

fn describe_opening(details: MeetingDetails) -> Text {
  quorum = details.terms.quorum.label.lower_ascii()
  limit = details.terms.limit.with_noun("proxy", "proxies")
  "The meeting is on {locale.date(details.day, :full)} at {locale.time(details.starts_at)}. "
    + "The quorum is {quorum}, and each person may carry {limit}. "
    + "These can't change afterward, and the meeting can no longer be canceled."
}
