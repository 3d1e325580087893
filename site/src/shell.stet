// The frame around every screen that needs an account.
import avatar { Avatar }
import icons { Icon }
import router
import widgets/toasts
import ../../src/account { Me }
import ./layout { Layout }

pub view Shell(children: view()) in Layout {
  live me = await Server.account.me()

  // Shows what the rest of the workshop does, as they do it.
  task live { await Server.follow_changes() }

  <div class="shell side">
    <header>
      <a class="brand" href="/"><Icon name={icons.wrench}/>"Repairs That Last"</a>
      <nav>
        <NavLink section="workbench"><Icon name={icons.hammer}/>"Workbench"</NavLink>
        <NavLink section=""><Icon name={icons.accessibility}/>"Equipment"</NavLink>
        if @me.is_coordinator {
          <NavLink section="people"><Icon name={icons.users}/>"People"</NavLink>
        }
      </nav>
      <AccountLinks me={@me}/>
    </header>
    <main class="flow">children()</main>
  </div>
  <toasts.ToastList/>
}

view NavLink(section: Str, children: view(), ...a) {
  live is_current = (router.segments().first() else "") == section

  <a href="/{section}" aria-current={if @is_current { "page" }} ...>
    children()
  </a>
}

view AccountLinks(me: Me) {
  <div class="row account-links">
    <a href="/account" aria-label="Your account">
      <Avatar name={me.name}/>
      <span class="wide-only">{me.name}<small>{me.role.name}</small></span>
    </a>
    <button
      class="ghost icon"
      aria-label="Sign out"
      title="Sign out"
      on.click={Server.sign_out("/")}
    >
      <Icon name={icons.log_out}/>
    </button>
  </div>
}
