// Casting the votes of an open motion by name: a holder's own, and the secretary's list of holders.
import fields
import locale
import extra/data_table
import widgets/dialog
import ../../share/tally { Direction }
import ../../src/votes { Line, Poll }
import ./direction_buttons { DirectionButtons }
import ./phrases { describe_direction }
import ./presses

// This draws nothing for someone who has no vote on the roll.
pub view OwnBallot(meeting_id: Text, motion_id: Text, title: Str, poll: Poll, own_id: Text) {
  if by_holder(poll.lines).first_where(holder => holder.id == own_id) is some(own) {
    <div class="card stack own-ballot screen-only">
      <h2>"Your {if own.lines.size == 1 { "vote" } else { "votes" }} on “{title}”"</h2>
      <Ballot meeting_id={meeting_id} motion_id={motion_id} holder={own}/>
      <small class="muted">
        "Each choice is saved at once, and can be changed until the motion closes."
      </small>
    </div>
  } else if poll.lines.first_where(line => line.id == own_id) is some(own) {
    <p class="own-vote by_proxy screen-only" role="status">{describe_carried(own)}</p>
  }
}

fn describe_carried(own: Line) -> Text {
  direction = own.direction else return "{own.holder} holds your vote, and it isn't cast yet."
  "{own.holder} holds your vote, and it's cast: {direction.label.lower_ascii()}."
}

pub view HolderList(meeting_id: Text, motion_id: Text, poll: Poll) {
  var is_narrowed = false
  live holders = by_holder(poll.lines).filter(holder => {
    not @is_narrowed or holder.lines.any(line => line.direction is none)
  })

  live columns = [
    data_table.column("name", "Holder", cell_class: "wrap", also_shows: ["voters"]),
    data_table.column("ballot", "Votes", cell_class: "wrap", has_data: false),
  ]
  live table = data_table.table(@holders, holder => holder.id, @columns, default_sort: "name")

  <section class="stack holder-list screen-only">
    <h2>"Enter votes for a holder"</h2>
    <div class="row">
      <data_table.Search table={@table} label="Find a holder"/>
      <label><input type="checkbox" checked={edit @is_narrowed}/> "Still to cast"</label>
    </div>
    <data_table.Table table={@table} label="Holders" empty="Every vote is cast.">
      view cell(holder, field) {
        match field {
          "ballot" => <Ballot meeting_id={meeting_id} motion_id={motion_id} holder={holder}/>
          else => "{holder.name}"
        }
      }
    </data_table.Table>
    <data_table.Footer table={@table}/>
  </section>
}

pub view CloseButton(meeting_id: Text, motion_id: Text, title: Text, poll: Poll) {
  action close() {
    skip if running

    uncast = poll.votes - poll.cast
    is_sure =
      await dialog.confirm("Close “{title}”?", detail: describe_uncast(uncast), accept: "Close it")
    if is_sure { await Server.votes.close(meeting_id, motion_id, uncast) }
  }

  <button class="primary" on.click={close()}>"Close the motion"</button>
}

table describe_uncast(uncast: Int) -> Text {
  0    => "Every vote is cast."
  1    => "1 vote isn't cast, and will stay not cast."
  else => "{uncast} votes aren't cast, and will stay not cast."
}

// Their own vote comes first. `voters` has the names on those lines, for the search.
data Holder { id: Text, name: Text, voters: Text, lines: List<Line> }

Holder is fields.Fields

fn by_holder(lines: [Line]) -> List<Holder> {
  var held = Map<Text, List<Line>>()
  for line in lines { held.get_or_insert(line.holder_id, []).push(line) }
  held.map((id, theirs) => Holder {
    id,
    name: theirs[0].holder,
    voters: theirs.map(line => line.name).join(", "),
    lines: theirs.sorted_by(line => line.id != id),
  })
}

view Ballot(meeting_id: Text, motion_id: Text, holder: Holder) {
  live free = holder.lines.filter(line => line.source != :instruction)

  <ul class="ballot">
    if @free.size > 1 {
      <li class="all">
        <strong>
          "All {@free.size}{if @free.size < holder.lines.size { " uninstructed" } else { "" }} votes"
        </strong>
        <VoteButtons
          meeting_id={meeting_id}
          motion_id={motion_id}
          subject="All of {holder.name}'s votes"
          lines={@free}
        />
      </li>
    }
    for line in holder.lines {
      <li>
        <span>{line.name}</span>
        if line.source == :instruction {
          <span class="badge instructed">
            "{describe_direction(line.direction)}, as instructed"
          </span>
        } else {
          <VoteButtons
            meeting_id={meeting_id}
            motion_id={motion_id}
            subject="{line.name}'s vote"
            lines={[line]}
          />
        }
      </li>
    }
  </ul>
}

// Casts one or more of a holder's votes the same way.
view VoteButtons(meeting_id: Text, motion_id: Text, subject: Text, lines: List<Line>) {
  live waiting = Server.votes.cast.pending.filter(call => {
    call.args.motion_id == motion_id and lines.any(line => call.args.grower_ids.has(line.id))
  })

  live directions = lines.map(line => {
    at = @waiting.find_last_where(call => call.args.grower_ids.has(line.id))
      else return line.direction
    @waiting[at].args.direction
  })

  <DirectionButtons
    subject={subject}
    chosen={shared_direction(@directions)}
    may_undo={@directions.any(direction => direction is not none)}
    is_saving={not @waiting.is_empty()}
    on.choose={cast(meeting_id, motion_id, lines, value)}
  />
}

action cast(meeting_id: Text, motion_id: Text, lines: List<Line>, direction: Direction?) {
  overlap if running

  ids = lines.map(line => line.id)
  await Server.votes.cast(meeting_id, motion_id, lines[0].holder_id, ids, direction) catch error {
    subject = locale.list(lines.map(line => Text("{line.name}'s vote")))
    fail presses.unsaved(subject, direction?.label else "Clear", error)
  }
}

fn shared_direction(directions: [Direction?]) -> Direction? {
  first = try directions.first()
  if directions.all(direction => direction == first) { first } else { none }
}
