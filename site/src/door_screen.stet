// Where the secretary checks people in and out.
import widgets/toasts
import ../../src/account
import ../../src/hall
import ../../src/meetings
import ../../src/sheet { Line }
import ./journal_screen { describe_move }
import ./meeting_layout { MeetingLayout }
import ./quorum { QuorumBar }
import ./roll_table { RollTable }

view DoorScreen(id: Text) at "/meetings/{id}/door" in MeetingLayout {
  live meeting = await Server.meetings.one(id)
  live roll = await Server.hall.roll(id)
  live is_secretary = await Server.account.is_secretary()

  if @meeting.stage is :planned {
    <p class="alert">"People can be checked in once the doors are open."</p>
  }
  <QuorumBar count={@roll.headcount}/>
  <RollTable lines={@roll.lines} has_buttons={@is_secretary and @meeting.stage is :in_session}>
    view button(line) { <DoorButtons meeting_id={id} line={line}/> }
  </RollTable>
}

// Each button keeps its place, so a double click can't check someone in and straight out again.
view DoorButtons(meeting_id: Text, line: Line) {
  live is_in = line.standing is :in_person

  <div class="segmented door" role="group" aria-label={line.name}>
    <button
      class="small"
      aria-label="Check out {line.name}"
      aria-pressed={not @is_in}
      on.click={await set_present(meeting_id, line.id, false)}
    >
      "Out"
    </button>
    <button
      class="small"
      aria-label="Check in {line.name}"
      aria-pressed={@is_in}
      on.click={await set_present(meeting_id, line.id, true)}
    >
      "In"
    </button>
  </div>
}

// The secretary is told which votes have moved, so that they can tell the people concerned.
fn set_present(meeting_id: Text, grower_id: Text, is_present: Bool) {
  moves = await Server.hall.set_present(meeting_id, grower_id, is_present)
  if not moves.is_empty() {
    toasts.show(moves.map(describe_move).join(" "), duration: 10s)
  }
}
