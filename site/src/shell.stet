// The frame around every screen that needs an account.
import avatar { Avatar }
import icons { Icon }
import router
import widgets/dialog
import widgets/toasts
import ../../src/account { Me }
import ../../src/equipment
import ./layout { Layout }

pub view Shell(children: view()) in Layout {
  live me = await Server.account.me()
  live to_inspect = await Server.equipment.count_to_inspect()

  // Shows what the rest of the workshop does, as they do it.
  task live { await Server.follow_changes() }

  // Nothing is saved when the day changes, so a screen that's left open has to ask again.
  task follow_calendar {
    loop {
      await sleep(1m)
      Server.refresh()
    }
  }

  <div class="shell side">
    <header class="dark">
      <a class="brand" href="/"><Icon name={icons.wrench}/>"Repairs That Last"</a>
      <nav>
        <NavLink section=""><Icon name={icons.trophy}/>"Standings"</NavLink>
        <NavLink section="workbench"><Icon name={icons.hammer}/>"Workbench"</NavLink>
        if @me.is_checker {
          <NavLink section="inspections">
            <Icon name={icons.clipboard_check}/>
            "Inspections"
            if @to_inspect > 0 { <span class="badge primary">"{@to_inspect}"</span> }
          </NavLink>
        }
        <NavLink section="equipment"><Icon name={icons.accessibility}/>"Equipment"</NavLink>
        <a
          href="/volunteers/{@me.id}"
          aria-current={if router.segments().last() == @me.id { "page" }}
        >
          <Icon name={icons.medal}/>
          "My repairs"
        </a>
        if @me.is_coordinator {
          <NavLink section="people" class="wide-only"><Icon name={icons.users}/>"People"</NavLink>
        }
        <NavLink section="rules" class="wide-only">
          <Icon name={icons.book_open}/>"How it works"
        </NavLink>
      </nav>
      <AccountLinks me={@me}/>
    </header>
    <main class="flow">children()</main>
  </div>
  <dialog.ConfirmDialog/>
  <toasts.ToastList/>
}

view NavLink(section: Str, children: view(), ...a) {
  live is_current = section_of(router.segments().first() else "") == section

  // A hole in an address can't be empty.
  live address: Href = if section.is_empty() { "/" } else { "/{section}" }

  <a href={@address} aria-current={if @is_current { "page" }} ...>
    children()
  </a>
}

// The seasons' screens come under Standings.
fn section_of(segment: Str) -> Text {
  if segment == "seasons" or segment == "all-time" { "" } else { segment }
}

view AccountLinks(me: Me) {
  <div class="row account-links">
    <a href="/account" aria-label="Your account">
      <Avatar name={me.name}/>
      <span class="wide-only">{me.name}<small>{me.role.name}</small></span>
    </a>
    <button
      class="ghost icon"
      aria-label="Sign out"
      title="Sign out"
      on.click={Server.sign_out("/")}
    >
      <Icon name={icons.log_out}/>
    </button>
  </div>
}
