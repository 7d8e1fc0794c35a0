// The secretary's list of accounts. For anyone else the query is refused, and they get the error
// page.
import avatar { Avatar }
import text_search
import widgets/menus { MenuItem }
import ../../src/account
import ../../src/links
import ../../src/people { Person }
import ../../src/roles { Role }
import ./layout { Field, MoreMenu, Shell }
import ./link_forms { LinkDialog }

view PeopleScreen(edit search: Text = "") at "/people" in Shell {
  live everyone = await Server.people.list()
  live is_admin = await Server.account.is_admin()
  live found = @everyone.filter(it => text_search.contains("{it.name} {it.email}", @search))

  <title>"Accounts"</title>
  <hgroup>
    <h1>"Accounts"</h1>
    <p>"Someone who joins sees nothing until you link their account to a grower."</p>
  </hgroup>
  <input
    type="search"
    aria-label="Find an account"
    placeholder="Find an account"
    value={edit @search}
  />
  if @found.is_empty() { <p class="empty">"No account matches."</p> }
  <ul class="list">
    // Those who are waiting to be linked come first.
    for person in @found.sorted_by(it => it.grower is not none) {
      <PersonRow person={person} is_admin={@is_admin}/>
    }
  </ul>
  <h2>"Invite someone who isn't a grower"</h2>
  <form
    class="card"
    on.submit={
      await Server.people.invite(form)
      form.reset()
    }
  >
    <Field label="Their name" name="name" required autocomplete="off"/>
    <Field label="Their email" name="email" type="email" required autocomplete="off"/>
    <label>
      "Their role"
      <select name="role">
        for role in Role.all.filter(it => @is_admin or it is :member) key role {
          <option value={role}>{role.name}</option>
        }
      </select>
    </label>
    if @is_admin {
      <p class="muted">"An admin can demote or disable any other admin, including you."</p>
    }
    <button class="primary">"Invite"</button>
  </form>
}

view PersonRow(person: Person, is_admin: Bool) {
  var is_linking = false

  <li tabindex="-1">
    <Avatar name={person.name}/>
    <div>{person.name} <small>{person.email}</small></div>
    if person.role is not :member { <span class="badge primary">{person.role.name}</span> }
    if person.is_invited { <span class="badge">"invited"</span> }
    if person.is_disabled { <span class="badge danger">"disabled"</span> }
    if person.grower is some(grower) {
      <span class="muted">"Speaks for {grower.name}"</span>
    } else {
      <button class="small" aria-label="Link {person.email}" on.click={@is_linking = true}>
        "Link to a grower"
      </button>
    }
    if person.may_change or person.grower is not none {
      <PersonMenu person={person} is_admin={is_admin}/>
    }
    if @is_linking {
      <LinkDialog person={person} on.close={@is_linking = false}/>
    }
  </li>
}

view PersonMenu(person: Person, is_admin: Bool) {
  <MoreMenu subject={person.email}>
    if person.grower is some(grower) {
      <MenuItem on.click={Server.links.unlink(person.id, grower.id)}>
        "Unlink from {grower.name}"
      </MenuItem>
    }
    if person.may_change {
      for role in Role.all.filter(it => is_admin and it != person.role) key role {
        <MenuItem on.click={Server.people.set_role(person.id, role)}>"Make {role.name}"</MenuItem>
      }
      <MenuItem on.click={Server.people.set_disabled(person.id, not person.is_disabled)}>
        if person.is_disabled { "Enable" } else { "Disable" }
      </MenuItem>
      if person.is_invited {
        <MenuItem on.click={Server.people.withdraw(person.id)}>"Withdraw the invitation"</MenuItem>
      }
    }
  </MoreMenu>
}
