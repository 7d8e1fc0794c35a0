// Where the secretary checks people in and out.
import icons { Icon }
import ../../src/account
import ../../src/hall
import ../../src/meetings
import ../../src/sheet { Line }
import ./meeting_layout { MeetingLayout }
import ./quorum { QuorumBar }
import ./roll_table { RollTable }

view DoorScreen(id: Text) at "/meetings/{id}/door" in MeetingLayout {
  live meeting = await Server.meetings.one(id)
  live roll = await Server.hall.roll(id)
  live is_secretary = await Server.account.is_secretary()

  if @meeting.stage is :planned {
    <p class="alert">"People can be checked in once the doors are open."</p>
  }
  <QuorumBar count={@roll.headcount}/>
  <RollTable lines={@roll.lines} has_buttons={@is_secretary and @meeting.stage is :in_session}>
    view button(line) { <DoorButton meeting_id={id} line={line}/> }
  </RollTable>
}

view DoorButton(meeting_id: Text, line: Line) {
  if line.standing is :in_person {
    <button
      class="ghost small"
      aria-label="Check out {line.name}"
      on.click={await Server.hall.set_present(meeting_id, line.id, false)}
    >
      <Icon name={icons.log_out}/>"Check out"
    </button>
  } else {
    <button
      class="small"
      aria-label="Check in {line.name}"
      on.click={await Server.hall.set_present(meeting_id, line.id, true)}
    >
      <Icon name={icons.log_in}/>"Check in"
    </button>
  }
}
