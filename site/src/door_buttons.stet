// The buttons that check one grower in and out.
import widgets/toasts
import ../../src/hall
import ../../src/sheet { Line }
import ./journal_screen { describe_move }

// Each button keeps its place, so a double click can't check someone in and straight out again.
pub view DoorButtons(meeting_id: Text, line: Line) {
  live is_in = line.standing is :in_person

  <div class="segmented door" role="group" aria-label={line.name}>
    <button
      class="small"
      aria-label="Check out {line.name}"
      aria-pressed={not @is_in}
      on.click={await set_present(meeting_id, line.id, false)}
    >
      "Out"
    </button>
    <button
      class="small entry"
      aria-label="Check in {line.name}"
      aria-pressed={@is_in}
      on.click={await set_present(meeting_id, line.id, true)}
    >
      "In"
    </button>
  </div>
}

// The secretary is told which votes have moved, so that they can tell the people concerned.
fn set_present(meeting_id: Text, grower_id: Text, is_present: Bool) {
  moves = await Server.hall.set_present(meeting_id, grower_id, is_present)
  if not moves.is_empty() {
    toasts.show(moves.map(describe_move).join(" "), duration: 10s)
  }
}
