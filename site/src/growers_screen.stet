// The register, which every grower can read and the secretary keeps.
import extra/data_table
import widgets/dialog
import widgets/menus { MenuItem }
import ../../src/account
import ../../src/growers { Grower }
import ./grower_forms { EditGrowerDialog, NewGrowerDialog, PasteGrowersDialog }
import ./layout { MoreMenu, Shell }
import ./link_forms { InviteGrowerDialog }

// The dialog that's open, with its grower's id.
type Task = adding | pasting | editing(Text) | inviting(Text)

view GrowersScreen() at "/growers" in Shell {
  live register = await Server.growers.list()
  live is_secretary = await Server.account.is_secretary()
  live table = data_table.table(@register, grower => grower.id, columns(@is_secretary))
  var open_task: Task? = none

  <title>"Growers"</title>
  <header>
    <hgroup>
      <h1>"Growers"</h1>
      <p>
        "{@register.count(it => it.is_member).with_noun("member", "members")}, with one vote each"
      </p>
    </hgroup>
    if @is_secretary {
      <button on.click={@open_task = :pasting}>"Paste a list"</button>
      <button class="primary" on.click={@open_task = :adding}>"Add a grower"</button>
    }
  </header>
  <data_table.Search table={@table} label="Find a grower"/>
  <data_table.Table table={@table} label="Growers" empty="Nobody is on the register yet.">
    view cell(grower, field) {
      match field {
        "details.name" if not grower.is_member => <span class="muted">
          "{grower.details.name} (former member)"
        </span>
        "has_account" => if grower.has_account {
          <span class="status success">"Has an account"</span>
        }
        "actions" => <GrowerMenu grower={grower} on.choose={@open_task = value}/>
        else => "{@table.cell_text(grower, field)}"
      }
    }
  </data_table.Table>
  <data_table.Footer table={@table}/>
  if @open_task is some(chosen) {
    <TaskDialog chosen={chosen} register={@register} on.close={@open_task = none}/>
  }
}

fn columns(is_secretary: Bool) -> List<data_table.Column> {
  var shown: List<data_table.Column> = [
    data_table.column("details.name", "Name"),
    data_table.column("details.estate", "Estate or village"),
  ]

  if is_secretary {
    shown.push(data_table.column("has_account", "Account", searchable: false))
    shown.push(data_table.actions_column("Actions"))
  }

  shown
}

view GrowerMenu(grower: Grower, on.choose: Task) {
  action end_membership() {
    skip if running

    is_sure = await dialog.confirm(
      "End {grower.details.name}'s membership?",
      detail: "They lose their vote, and any request for a coming meeting. Earlier rolls still list them.",
      accept: "End it",
      is_destructive: true,
    )

    if is_sure { await Server.growers.end_membership(grower.id) }
  }

  <MoreMenu subject={grower.details.name}>
    <MenuItem on.click={on.choose(:editing(grower.id))}>"Edit"</MenuItem>
    if grower.is_member and not grower.has_account {
      <MenuItem on.click={on.choose(:inviting(grower.id))}>"Invite by email"</MenuItem>
    }
    if grower.is_member {
      <MenuItem on.click={end_membership()}>"End their membership"</MenuItem>
    } else {
      <MenuItem on.click={Server.growers.restore_membership(grower.id)}>
        "Restore their membership"
      </MenuItem>
    }
  </MoreMenu>
}

view TaskDialog(chosen: Task, register: List<Grower>, on.close) {
  match chosen {
    :adding => <NewGrowerDialog on.close={on.close()}/>
    :pasting => <PasteGrowersDialog on.close={on.close()}/>
    :editing(id) => if register.first_where(it => it.id == id) is some(grower) {
      <EditGrowerDialog grower={grower} on.close={on.close()}/>
    }
    :inviting(id) => if register.first_where(it => it.id == id) is some(grower) {
      <InviteGrowerDialog grower={grower} on.close={on.close()}/>
    }
  }
}
