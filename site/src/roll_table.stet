// A roll as a table of every member, for the door and for a motion's record.
import extra/data_table { Column, FilterOption }
import ../../src/sheet { Line, Standing }
import ./door_buttons { DoorButtons }
import ./phrases { standing_label }

// With a meeting's id in `door_of`, each row has buttons to check its grower in and out.
pub view RollTable(lines: List<Line>, door_of: Text? = none) {
  live table =
    data_table.table(lines, line => line.id, columns(door_of is not none), is_paged: false)

  <div class="row screen-only">
    <data_table.Search table={@table} label="Find a grower"/>
    <data_table.Filter table={@table} field="standing"/>
  </div>
  if @table.total is some(total) and total < lines.size {
    <p class="muted">"Showing {total} of {lines.size} members"</p>
  }
  <data_table.Table table={@table} label="Roll">
    view cell(line, field) {
      match field {
        "standing" => <StandingMark line={line}/>
        "carries" => "{line.carries.join(", ")}"
        "votes" => if line.votes > 0 { "{line.votes}" }
        "actions" => if door_of is some(id) { <DoorButtons meeting_id={id} line={line}/> }
        else => "{line.name}"
      }
    }
  </data_table.Table>
}

fn columns(has_buttons: Bool) -> List<Column> {
  standings = Standing.all.map(it => FilterOption { value: it.name, label: standing_label(it) })
  var shown: List<Column> = [
    data_table.column("name", "Grower", cell_class: "wrap"),
    data_table.column(
      "standing",
      "Standing",
      options: standings,
      cell_class: "wrap",
      searchable: false,
    ),
    data_table.column("carries", "Carries", sortable: false, cell_class: "wrap", searchable: false),
    data_table.column("votes", "Votes", width: 90, searchable: false),
  ]

  if has_buttons { shown.push(data_table.actions_column("Door", width: 140)) }
  shown
}

view StandingMark(line: Line) {
  <span class="standing {line.standing.name}">
    if line.carrier is some(carrier) {
      "Carried by {carrier}"
    } else {
      {standing_label(line.standing)}
    }
  </span>
}
