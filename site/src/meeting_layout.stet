// What goes around each of a meeting's screens.
import calls
import locale
import router
import widgets/dialog
import widgets/menus { MenuItem }
import ../../src/account
import ../../src/meetings { Meeting }
import ../../src/state { MeetingDetails, Stage }
import ./layout { MoreMenu, Shell }
import ./meeting_forms { EditMeetingDialog }

pub view MeetingLayout(id: Text, children: view()) at "/meetings/{id}" in Shell {
  live meeting = await Server.meetings.one(id)
  live is_secretary = await Server.account.is_secretary()

  <title>{@meeting.details.title}</title>
  <header>
    <hgroup>
      <h1>{@meeting.details.title}</h1>
      <p>{when_and_where(@meeting.details)}</p>
    </hgroup>
    <StageBadge stage={@meeting.stage}/>
    if @is_secretary and @meeting.stage is not :adjourned { <MeetingControls meeting={@meeting}/> }
  </header>
  children()
}

view MeetingControls(meeting: Meeting) {
  live decision = calls.deciding_on(meeting)
  var is_editing = false

  action cancel() {
    skip if running

    is_sure = await dialog.confirm(
      "Cancel this meeting?",
      detail: "Any requests for proxies go with it.",
      accept: "Cancel it",
      decline: "Keep it",
      is_destructive: true,
    )

    if not is_sure { return }
    await Server.meetings.cancel(@decision.seen)
    router.push("/")
  }

  <MoreMenu subject="this meeting">
    <MenuItem on.click={@is_editing = true}>"Edit the details"</MenuItem>
    if meeting.stage is :planned {
      <MenuItem on.click={cancel()}>"Cancel the meeting"</MenuItem>
    }
  </MoreMenu>
  if @is_editing {
    <EditMeetingDialog meeting={meeting} on.close={@is_editing = false}/>
  }
}

pub view StageBadge(stage: Stage) {
  match stage {
    :planned => <span class="badge primary">"Taking proxies"</span>
    :in_session => <span class="badge success">"In session"</span>
    :adjourned => <span class="badge">"Adjourned"</span>
  }
}

pub fn when_and_where(details: MeetingDetails) -> Text {
  start = "{locale.date(details.day, :full)} at {locale.time(details.starts_at)}"
  if details.place.is_blank() { start } else { "{start} · {details.place}" }
}
