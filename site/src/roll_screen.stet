// A meeting's first screen.
import ../../src/meetings
import ./meeting_layout { MeetingLayout }

view RollScreen(id: Text) at "/meetings/{id}" in MeetingLayout {
  live meeting = await Server.meetings.one(id)
  live limit = @meeting.details.terms.limit

  <p>"Each person may carry {@limit.with_noun("proxy", "proxies")} besides their own vote."</p>
}
