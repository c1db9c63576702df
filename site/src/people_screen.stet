// The managers' list of accounts. For anyone else the query is refused, and they get the error
// page.
import avatar { Avatar }
import icons { Icon }
import widgets/menus { Menu, MenuItem }
import widgets/toasts
import ../../src/account
import ../../src/people { Person }
import ../../src/roles { Role }
import ./layout { Field, Shell }

view PeopleScreen() at "/people" in Shell {
  live everyone = await Server.people.list()
  live is_owner = await Server.account.is_owner()

  <title>"People"</title>
  <h1>"People"</h1>
  <div class="columns panels">
    <section class="card wide">
      <h2>"Accounts"</h2>
      <ul class="list">
        for person in @everyone.sorted_by(it => (it.is_disabled, it.name)) {
          <PersonRow person={person} is_owner={@is_owner}/>
        }
      </ul>
    </section>
    <InviteForm is_owner={@is_owner}/>
  </div>
}

view InviteForm(is_owner: Bool) {
  <form
    class="card"
    on.submit={
      await Server.people.invite(form)
      form.reset()
      toasts.show("Their invitation is on its way.", kind: :success)
    }
  >
    <h2>"Invite someone"</h2>
    <Field label="Their name" name="name" required autocomplete="off"/>
    <Field label="Their email" name="email" type="email" required autocomplete="off"/>
    <label>
      "Their role"
      <select name="role">
        for role in Role.all.filter(it => is_owner or it is :crew) key role {
          <option value={role}>{role.name}</option>
        }
      </select>
    </label>
    if is_owner {
      <p class="muted">"An owner can demote or disable any other owner, including you."</p>
    }
    <button class="primary">"Invite"</button>
  </form>
}

view PersonRow(person: Person, is_owner: Bool) {
  <li tabindex="-1">
    <Avatar name={person.name}/>
    <div>{person.name} " " <small>{person.email}</small></div>
    if person.is_invited { <span class="badge warning">"invited"</span> }
    if person.is_disabled { <span class="badge danger">"disabled"</span> }
    <span class="badge" class.primary={person.role is not :crew}>{person.role.name}</span>
    if person.may_change { <PersonMenu person={person} is_owner={is_owner}/> }
  </li>
}

view PersonMenu(person: Person, is_owner: Bool) {
  <Menu class="ghost icon small" aria-label="Options for {person.email}">
    view label() { <Icon name={icons.ellipsis_vertical}/> }
    for role in Role.all.filter(it => is_owner and it != person.role) key role {
      <MenuItem on.click={await Server.people.set_role(person.id, role)}>
        "Make {role.name}"
      </MenuItem>
    }
    <MenuItem on.click={await Server.people.set_disabled(person.id, not person.is_disabled)}>
      if person.is_disabled { "Enable account" } else { "Disable account" }
    </MenuItem>
    if person.is_invited {
      <MenuItem on.click={await Server.people.withdraw(person.id)}>"Withdraw invitation"</MenuItem>
    }
  </Menu>
}
