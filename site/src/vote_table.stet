// How each vote went on a closed motion by name.
import extra/data_table
import ../../share/tally { Direction }
import ../../src/votes { Line }

pub view VoteTable(lines: List<Line>) {
  live columns = [
    data_table.column("name", "Grower", cell_class: "wrap"),
    data_table.column("direction", "Vote", searchable: false),
    data_table.column("holder", "Held by", cell_class: "wrap"),
    data_table.column("source", "How", cell_class: "wrap", searchable: false),
  ]
  live table = data_table.table(lines, line => line.id, @columns, is_paged: false)

  <section class="stack vote-table">
    <h2>"The votes"</h2>
    <div class="row screen-only"><data_table.Search table={@table} label="Find a vote"/></div>
    if @table.total is some(total) and total < lines.size {
      <p class="muted">"Showing {total} of {lines.size} votes"</p>
    }
    <data_table.Table table={@table} label="Votes">
      view cell(line, field) {
        match field {
          "direction" => "{describe_direction(line.direction)}"
          "holder" => "{line.holder}"
          "source" => "{describe_source(line)}"
          else => "{line.name}"
        }
      }
    </data_table.Table>
  </section>
}

pub fn describe_direction(direction: Direction?) -> Text { direction?.label else "Not cast" }

fn describe_source(line: Line) -> Text {
  match line.source {
    some(:holder) => "Cast by {line.holder}"
    some(:secretary) => "Entered by a secretary"
    none => ""
  }
}
