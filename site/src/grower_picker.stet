// A field that finds a current member by their name or their estate.
import text_search
import widgets/combobox
import ../../src/growers { Grower }

pub view GrowerPicker(label: Str, offered: List<Grower>, edit search: Text, on.pick: Text) {
  live matches = offered
    .filter(it => it.is_member)
    .filter(it => text_search.contains("{it.details.name} {it.details.estate}", @search))

  <label>
    {label}
    <combobox.Combobox
      text={@search}
      options={@matches[..min(@matches.size, 50)]}
      mode={:auto_highlight}
      placeholder="Type a name or an estate"
      on.input={@search = value}
      on.pick={
        @search = ""
        on.pick(value.id)
      }
    >
      view row(grower) { <Neighbor grower={grower}/> }
    </combobox.Combobox>
  </label>
}

pub view Neighbor(grower: Grower) {
  <span class="neighbor">
    {grower.details.name} <small class="muted">{grower.details.estate}</small>
  </span>
}
