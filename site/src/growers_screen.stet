// The register, which every grower can read and the secretary keeps.
import extra/data_table
import ../../src/growers
import ./grower_forms { NewGrowerDialog }
import ./layout { Shell }

view GrowersScreen() at "/" in Shell {
  live register = await Server.growers.list()
  live columns = [
    data_table.column("details.name", "Name"),
    data_table.column("details.estate", "Estate or village"),
  ]
  live table = data_table.table(@register, grower => grower.id, @columns)
  var is_adding = false

  <title>"Growers"</title>
  <header>
    <hgroup>
      <h1>"Growers"</h1>
      <p>"{@register.size.with_noun("member", "members")}, with one vote each"</p>
    </hgroup>
    <button class="primary" on.click={@is_adding = true}>"Add a grower"</button>
  </header>
  <data_table.Search table={@table} label="Find a grower"/>
  <data_table.Table table={@table} label="Growers" empty="Nobody is on the register yet."/>
  <data_table.Footer table={@table}/>
  if @is_adding { <NewGrowerDialog on.close={@is_adding = false}/> }
}
