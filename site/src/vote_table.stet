// How each vote went on a closed motion by name.
import editing { Draft }
import icons { Icon }
import extra/data_table { Column }
import widgets/dialog { AlertDialog }
import ../../share/tally { Direction }
import ../../src/votes { Line }
import ./layout { FormButtons }
import ./phrases { describe_direction }

pub view VoteTable(meeting_id: Text, motion_id: Text, lines: List<Line>, may_correct: Bool) {
  live table = data_table.table(lines, line => line.id, columns(may_correct), is_paged: false)
  var correcting: Text? = none

  <section class="stack vote-table">
    <h2>"The votes"</h2>
    <div class="row spread screen-only">
      <data_table.Search table={@table} label="Find a vote"/>
      <button class="ghost" on.click={Window.print()}>
        <Icon name={icons.printer}/>"Print the sheet"
      </button>
    </div>
    if @table.total is some(total) and total < lines.size {
      <p class="muted">"Showing {total} of {lines.size} votes"</p>
    }
    <data_table.Table table={@table} label="Votes">
      view cell(line, field) {
        match field {
          "direction" => "{describe_direction(line.direction)}"
          "holder" => "{line.holder}"
          "source" => "{describe_source(line)}"
          "actions" => if line.source != :instruction {
            <button
              class="ghost small screen-only"
              aria-label="Correct {line.name}'s vote"
              on.click={@correcting = line.id}
            >
              "Correct"
            </button>
          }
          else => "{line.name}"
        }
      }
    </data_table.Table>
  </section>
  if lines.first_where(it => it.id == @correcting) is some(line) {
    <CorrectionDialog
      meeting_id={meeting_id}
      motion_id={motion_id}
      line={line}
      on.close={@correcting = none}
    />
  }
}

fn columns(has_buttons: Bool) -> List<Column> {
  var shown: List<Column> = [
    data_table.column("name", "Grower", cell_class: "wrap"),
    data_table.column("direction", "Vote", searchable: false),
    data_table.column("holder", "Held by", cell_class: "wrap"),
    data_table.column("source", "How", cell_class: "wrap", searchable: false),
  ]

  if has_buttons {
    shown.push(data_table.actions_column("Corrections", width: 100))
  }

  shown
}

view CorrectionDialog(meeting_id: Text, motion_id: Text, line: Line, on.close) {
  var draft = Draft.of(line.direction)

  <AlertDialog aria-label="Correct a vote" on.close={on.close()}>
    <h2>"Correct {line.name}'s vote"</h2>
    <form
      edits={edit @draft}
      key={line.id}
      on.submit={
        await Server.votes.correct(meeting_id, motion_id, line.id, form)
        on.close()
      }
    >
      <label>
        "It should be"
        <select value={edit @draft}>
          for direction in Direction.all {
            <option value={direction.name}>{direction.label}</option>
          }
          <option value="">"Not cast"</option>
        </select>
      </label>
      <p class="muted">
        "The count and the result follow, and the journal records the correction."
      </p>
      <FormButtons accept="Save the correction" on.cancel={on.close()}/>
    </form>
  </AlertDialog>
}

fn describe_source(line: Line) -> Text {
  match line.source {
    some(:holder) => "Cast by {line.holder}"
    some(:secretary) => "Entered by a secretary"
    some(:instruction) => "Instructed"
    none => ""
  }
}
