// The coordinators' list of accounts. For anyone else the query is refused.
import avatar { Avatar }
import icons { Icon }
import widgets/menus { Menu, MenuItem }
import widgets/toasts
import ../../src/people { ListedAccount }
import ../../src/roles { Role }
import ./layout { Field }
import ./shell { Shell }

view PeopleScreen() at "/people" in Shell {
  live everyone = await Server.people.list()

  <title>"People"</title>
  <hgroup>
    <h1>"People"</h1>
    <p>"Have at least two checkers, so that each can inspect the other's repairs."</p>
  </hgroup>
  <div class="columns">
    <section class="wide">
      <h2>"In the league"</h2>
      <ul class="list">
        for person in @everyone.sorted_by(it => it.name[..]) { <PersonRow person={person}/> }
      </ul>
    </section>
    <section>
      <h2>"Invite someone"</h2>
      <InvitationForm/>
    </section>
  </div>
}

view InvitationForm() {
  <form
    on.submit={
      await Server.people.invite(form)
      form.reset()
      toasts.show("Their invitation is on its way.", kind: :success)
    }
  >
    <Field label="Their name" name="name" required autocomplete="off"/>
    <Field label="Their email" name="email" type="email" required autocomplete="off"/>
    <label>
      "Their role"
      <select name="role">
        for role in Role.all key role { <option value={role}>{role.name}</option> }
      </select>
    </label>
    <p class="muted">
      "Checkers inspect repairs and record returns. Coordinators also manage people, and can demote or disable you."
    </p>
    <button class="primary">"Invite"</button>
  </form>
}

view PersonRow(person: ListedAccount) {
  <li tabindex="-1">
    <Avatar name={person.name}/>
    <div>{person.name}<small>{person.email}</small></div>
    if person.is_invited { <span class="badge warning">"invited"</span> }
    if person.is_disabled { <span class="badge danger">"disabled"</span> }
    <span class="badge" class.primary={person.role is not :volunteer}>{person.role.name}</span>
    <Menu class="ghost icon" aria-label="Manage {person.email}" disabled={not person.may_change}>
      view label() { <Icon name={icons.ellipsis}/> }
      for role in Role.all.filter(it => it != person.role) key role {
        <MenuItem on.click={await Server.people.set_role(person.id, role)}>
          "Make {role.name}"
        </MenuItem>
      }
      <MenuItem on.click={await Server.people.set_disabled(person.id, not person.is_disabled)}>
        if person.is_disabled { "Enable account" } else { "Disable account" }
      </MenuItem>
      if person.is_invited {
        <MenuItem on.click={await Server.people.withdraw(person.id)}>
          "Withdraw invitation"
        </MenuItem>
      }
    </Menu>
  </li>
}
