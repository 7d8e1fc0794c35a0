// The buttons that check one grower in and out.
import widgets/toasts
import ../../src/hall
import ../../src/sheet { Line }
import ./phrases { describe_move }
import ./presses

// Each button keeps its place, so a double click can't check someone in and straight out again.
pub view DoorButtons(meeting_id: Text, line: Line) {
  live pressed = Server.hall.set_present.pending.last_where(call => {
    call.args.id == meeting_id and call.args.grower_id == line.id
  })

  live is_in = @pressed?.args.is_present else (line.standing is :in_person)

  <div
    class="segmented door"
    class.saving={@pressed is not none}
    role="group"
    aria-label={line.name}
  >
    <button
      class="small"
      aria-label="Check out {line.name}"
      aria-pressed={not @is_in}
      on.click={set_present(meeting_id, line, false)}
    >
      "Out"
    </button>
    <button
      class="small entry"
      aria-label="Check in {line.name}"
      aria-pressed={@is_in}
      on.click={set_present(meeting_id, line, true)}
    >
      "In"
    </button>
  </div>
}

// The secretary is told which votes have moved, so that they can tell the people concerned.
action set_present(meeting_id: Text, line: Line, is_present: Bool) {
  overlap if running

  moves = await Server.hall.set_present(meeting_id, line.id, is_present) catch error {
    fail presses.unsaved(line.name, if is_present { "In" } else { "Out" }, error)
  }

  if not moves.is_empty() {
    toasts.show(moves.map(describe_move).join(" "), duration: 10s)
  }
}
