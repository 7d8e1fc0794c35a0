// Where the secretary checks people in and out.
import ../../src/account
import ../../src/hall
import ../../src/meetings
import ./meeting_layout { MeetingLayout }
import ./quorum { QuorumBar }
import ./roll_table { RollTable }

view DoorScreen(id: Text) at "/meetings/{id}/door" in MeetingLayout {
  live meeting = await Server.meetings.one(id)
  live roll = await Server.hall.roll(id)
  live is_secretary = await Server.account.is_secretary()

  if @meeting.stage is :planned {
    <p class="alert">"People can be checked in once the doors are open."</p>
  }
  <QuorumBar count={@roll.headcount}/>
  <RollTable
    lines={@roll.lines}
    door_of={if @is_secretary and @meeting.stage is :in_session { some(id) } else { none }}
  />
}
