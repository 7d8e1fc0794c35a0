// The instructions on a motion by name: a grower's own, and the secretary's list. They're private,
// so none of this is printed.
import calls { Seen }
import fields
import extra/data_table
import ../../share/tally { Direction }
import ../../src/growers
import ../../src/instructions { Instruction }
import ../../src/motions { Motion }
import ../../src/state { Wording }
import ./direction_buttons { DirectionButtons }
import ./presses

pub view OwnInstruction(
  meeting_id: Text,
  motion: Motion,
  own_id: Text,
  given: List<Instruction>,
  may_change: Bool,
  was_cast: Bool,
) {
  live direction = given.first_where(it => it.grower_id == own_id)?.direction
  live decision = calls.deciding_on(motion.wording)

  if may_change {
    <div class="card stack own-instruction screen-only">
      <hgroup>
        <h2>"Your instruction"</h2>
        <p>
          "If someone carries your vote when this motion opens, it's cast this way. They see that then, and every member does once it closes. If you're there in person, or nobody carries it, this does nothing and stays private. It's dropped if the motion is reworded."
        </p>
      </hgroup>
      <InstructionButtons
        subject="Your instruction"
        motion_id={motion.id}
        grower_id={own_id}
        saved={@direction}
        on.choose={give(meeting_id, motion.id, own_id, "your instruction", @decision.seen, value)}
      />
    </div>
  } else if @direction is some(chosen) {
    <p class="muted own-instruction screen-only">
      "Your instruction was “{chosen.label.lower_ascii()}”. "
      if was_cast {
        "Your vote was cast that way."
      } else {
        "It did nothing, and only you and the secretaries see it."
      }
    </p>
  }
}

data Row { id: Text, name: Text, direction: Direction? }

Row is fields.Fields

// While they can be changed, every member has a row.
pub view InstructionList(
  meeting_id: Text,
  motion: Motion,
  given: List<Instruction>,
  may_change: Bool,
) {
  live register = Server.growers.list()
  live decision = calls.deciding_on(motion.wording)
  live directions = Map.of(given, it => (copy it.grower_id, it.direction))
  live rows: List<Row>? = if may_change {
    @register.map(all => {
      listed = all.filter(it => it.is_member)
      listed.map(it => Row { id: it.id, name: it.details.name, direction: @directions.get(it.id) })
    })
  } else {
    given.map(it => Row { id: it.grower_id, name: it.name, direction: it.direction })
  }

  live columns = [
    data_table.column("name", "Grower", cell_class: "wrap"),
    data_table.column("direction", "Instruction", searchable: false),
  ]
  live table = data_table.table(@rows, row => row.id, @columns)

  <section class="stack instruction-list screen-only">
    <hgroup>
      <h2>{given.size.with_noun("instruction", "instructions")}</h2>
      <p>
        if may_change { "Enter one here from a paper form. " }
        "Only its grower and the secretaries see one, unless it casts a carried vote."
      </p>
    </hgroup>
    <div class="row"><data_table.Search table={@table} label="Find an instruction"/></div>
    <data_table.Table table={@table} label="Instructions">
      view cell(row, field) {
        match field {
          "direction" => if may_change {
            <InstructionButtons
              subject="{row.name}'s instruction"
              motion_id={motion.id}
              grower_id={row.id}
              saved={row.direction}
              on.choose={give(
                meeting_id,
                motion.id,
                row.id,
                "{row.name}'s instruction",
                @decision.seen,
                value,
              )}
            />
          } else {
            "{row.direction?.label else ""}"
          }
          else => "{row.name}"
        }
      }
    </data_table.Table>
    <data_table.Footer table={@table}/>
  </section>
}

view InstructionButtons(
  subject: Str,
  motion_id: Text,
  grower_id: Text,
  saved: Direction?,
  on.choose: Direction?,
) {
  live pressed = Server.instructions.give.pending.last_where(call => {
    call.args.motion_id == motion_id and call.args.grower_id == grower_id
  })

  live chosen = if @pressed is some(call) { call.args.direction } else { saved }

  <DirectionButtons
    subject={subject}
    chosen={@chosen}
    may_undo={@chosen is not none}
    is_saving={@pressed is not none}
    undo="Withdraw"
    on.choose={on.choose(value)}
  />
}

action give(
  meeting_id: Text,
  motion_id: Text,
  grower_id: Text,
  subject: Text,
  wording: Seen<Wording>,
  direction: Direction?,
) {
  overlap if running

  await Server.instructions.give(meeting_id, motion_id, grower_id, wording, direction) catch error {
    fail presses.unsaved(subject, direction?.label else "Withdraw", error)
  }
}
