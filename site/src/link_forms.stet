// The two ways in which a grower gets an account: they're invited, or they join and are linked.
import text_search
import widgets/combobox
import widgets/dialog { AlertDialog }
import widgets/toasts
import ../../src/growers { Grower }
import ../../src/links
import ../../src/people { Person }
import ./layout { Field, FormButtons }

pub view InviteGrowerDialog(grower: Grower, on.close) {
  <AlertDialog aria-label="Invite a grower" on.close={on.close()}>
    <h2>"Invite {grower.details.name}"</h2>
    <form
      key={grower.id}
      on.submit={
        await Server.links.invite(grower.id, form)
        toasts.show("The invitation is on its way.", kind: :success)
        on.close()
      }
    >
      <p>"With an account, they can name their own proxies and follow the roll."</p>
      <Field label="Their email" name="email" type="email" required autocomplete="off"/>
      <FormButtons accept="Send the invitation" on.cancel={on.close()}/>
    </form>
  </AlertDialog>
}

pub view LinkDialog(person: Person, on.close) {
  var search = ""
  live register = Server.growers.list()
  live options = @register.map(all => unlinked_growers(all, @search))

  <AlertDialog aria-label="Link an account" on.close={on.close()}>
    <h2>"Whose account is {person.email}?"</h2>
    // allow(unchecked-edit): The field starts empty, and the server never replaces a link.
    <form
      key={person.id}
      on.submit={
        await Server.links.link(person.id, form)
        on.close()
      }
    >
      <p>"They gave their name as {person.name}. Anyone could, so go by the address."</p>
      <label>
        "Grower"
        <combobox.SearchableSelect
          name="grower_id"
          options={@options}
          required
          on.search={@search = value}
        />
      </label>
      <FormButtons accept="Link them" on.cancel={on.close()}/>
    </form>
  </AlertDialog>
}

fn unlinked_growers(register: [Grower], search: Str) -> List<combobox.Option> {
  register
    .filter(grower => grower.is_member and not grower.has_account)
    .filter(grower => text_search.contains(grower.details.name, search))
    .map(grower => combobox.Option { value: grower.id, label: grower.details.name })
}
