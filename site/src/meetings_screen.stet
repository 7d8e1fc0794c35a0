// The first screen has the meetings that are to come or under way, and then the earlier ones.
import icons { Icon }
import locale
import ../../src/account
import ../../src/meetings { Meeting }
import ./layout { Shell }
import ./meeting_forms { PlanMeetingDialog }
import ./phrases { when_and_where }
import ./status { StageBadge }

view MeetingsScreen() at "/" in Shell {
  live all_meetings = await Server.meetings.list()
  live is_secretary = await Server.account.is_secretary()
  live current = @all_meetings.filter(meeting => meeting.stage is not :adjourned).reversed()
  live earlier = @all_meetings.filter(meeting => meeting.stage is :adjourned)
  var is_planning = false

  <title>"Meetings"</title>
  <header>
    <hgroup>
      <h1>"Meetings"</h1>
      <p>"If you might miss one, name the neighbors who may vote for you."</p>
    </hgroup>
    if @is_secretary {
      <button class="primary" on.click={@is_planning = true}>"Plan a meeting"</button>
    }
  </header>
  if @current.is_empty() {
    <div class="empty">
      <Icon name={icons.calendar_days}/>
      <p>"No meeting is planned."</p>
      if @is_secretary {
        <p>"Check the " <a href="/growers">"register of growers"</a> ", and then plan one."</p>
      }
    </div>
  }
  for meeting in @current { <MeetingCard meeting={meeting}/> }
  if not @earlier.is_empty() {
    <h2>"Earlier meetings"</h2>
    for meeting in @earlier { <MeetingCard meeting={meeting}/> }
  }
  if @is_planning { <PlanMeetingDialog on.close={@is_planning = false}/> }
}

view MeetingCard(meeting: Meeting) {
  live day = meeting.details.day

  <a class="card meeting" href="/meetings/{meeting.id}">
    <span class="calendar-leaf" aria-hidden="true">
      <small>{locale.month_name(@day.month, short: true)}</small>
      "{@day.day}"
    </span>
    <hgroup>
      <h3>{meeting.details.title}</h3>
      <p>{when_and_where(meeting.details)}</p>
    </hgroup>
    <StageBadge stage={meeting.stage}/>
  </a>
}
