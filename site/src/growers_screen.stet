// The register, which every grower can read and the secretary keeps.
import icons { Icon }
import extra/data_table
import widgets/menus
import ../../src/growers { Grower }
import ./grower_forms { EditGrowerDialog, NewGrowerDialog, PasteGrowersDialog }
import ./layout { Shell }

view GrowersScreen() at "/" in Shell {
  live register = await Server.growers.list()
  live columns = [
    data_table.column("details.name", "Name"),
    data_table.column("details.estate", "Estate or village"),
    data_table.actions_column("Actions"),
  ]
  live table = data_table.table(@register, grower => grower.id, @columns)
  var is_adding = false
  var is_pasting = false
  var editing_id: Text? = none

  <title>"Growers"</title>
  <header>
    <hgroup>
      <h1>"Growers"</h1>
      <p>"{@register.size.with_noun("member", "members")}, with one vote each"</p>
    </hgroup>
    <button on.click={@is_pasting = true}>"Paste a list"</button>
    <button class="primary" on.click={@is_adding = true}>"Add a grower"</button>
  </header>
  <data_table.Search table={@table} label="Find a grower"/>
  <data_table.Table table={@table} label="Growers" empty="Nobody is on the register yet.">
    view cell(grower, field) {
      match field {
        "actions" => <GrowerMenu grower={grower} on.edit={@editing_id = grower.id}/>
        else => "{@table.cell_text(grower, field)}"
      }
    }
  </data_table.Table>
  <data_table.Footer table={@table}/>
  if @is_adding { <NewGrowerDialog on.close={@is_adding = false}/> }
  if @is_pasting { <PasteGrowersDialog on.close={@is_pasting = false}/> }
  if @register.first_where(grower => grower.id == @editing_id) is some(grower) {
    <EditGrowerDialog grower={grower} on.close={@editing_id = none}/>
  }
}

view GrowerMenu(grower: Grower, on.edit) {
  <menus.Menu class="ghost icon small" aria-label="More for {grower.details.name}">
    view label() { <Icon name={icons.ellipsis}/> }
    <menus.MenuItem on.click={on.edit()}>"Edit"</menus.MenuItem>
  </menus.Menu>
}
