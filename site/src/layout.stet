// The frames that go around the screens.
import avatar { Avatar }
import icons { Icon }
import router
import widgets/dialog
import widgets/menus
import widgets/shortcuts
import widgets/toasts
import widgets/tooltips
import ../../src/account { Me }
import ./quick_find { QuickFind }
import ./sign_in { SignInAgain }

// Goes around every screen.
pub view Layout(children: view()) {
  <title>"Settings register"</title>
  if Server.session_ended { <SignInAgain/> }

  // An invisible screen keeps its typing and its scroll position.
  <div class.signed-out={Server.session_ended}>children()</div>

  // The last title wins, and the screen's may be private.
  if Server.session_ended { <title>"Sign in again"</title> }
}

// Goes around the screens for someone who can't sign in yet.
pub view Doorstep(children: view()) in Layout { <main class="flow narrow">children()</main> }

const find = shortcuts.Command { id: 0, label: "Find", keys: "mod+k" }

// Goes around the screens that need an account.
pub view Shell(children: view()) in Layout {
  live me = await Server.account.me()
  var listener = shortcuts.Listener()
  var is_finding = false

  task live { await Server.follow_changes() }

  <div
    class="shell side"
    on.keydown={if @listener.press(event, [find]) is not none { @is_finding = true }}
  >
    <header>
      <a class="brand" href="/"><Icon name={icons.layers}/>"Settings register"</a>
      <nav>
        <a href="/" aria-current={current("")}><Icon name={icons.gauge}/>"Overview"</a>
        <a href="/settings" aria-current={current("settings")}>
          <Icon name={icons.sliders_horizontal}/>"Settings"
        </a>
        <a href="/packages" aria-current={current("packages")}>
          <Icon name={icons.package}/>"Packages"
        </a>
        <a href="/releases" aria-current={current("releases")}>
          <Icon name={icons.rocket}/>"Releases"
        </a>
        <a href="/clients" aria-current={current("clients")}><Icon name={icons.store}/>"Clients"</a>
        <a href="/matrix" aria-current={current("matrix")}><Icon name={icons.table}/>"Matrix"</a>
        <a href="/history" aria-current={current("history")}>
          <Icon name={icons.scroll_text}/>"History"
        </a>
        if @me.allowed.has(:administer) {
          <a href="/people" aria-current={current("people")}><Icon name={icons.users}/>"People"</a>
        }
      </nav>
      <div class="row">
        <button class="ghost" aria-label="Find" on.click={@is_finding = true}>
          <Icon name={icons.search}/>
          <span class="wide-only">"Find " <shortcuts.KeyCaps keys={find.keys}/></span>
        </button>
        <AccountMenu me={@me}/>
      </div>
    </header>
    <main class="flow">children()</main>
  </div>
  if @is_finding { <QuickFind on.close={@is_finding = false}/> }
  <dialog.ConfirmDialog/>
  <toasts.ToastList/>
  <tooltips.Tooltips/>
}

fn current(section: Str) -> Literal? {
  if (router.segments().first() else "") == section { "page" } else { none }
}

view AccountMenu(me: Me) {
  <menus.Menu aria-label="Your account" class="ghost account">
    view label() {
      <Avatar name={me.name}/>
      <span class="wide-only">
        <span class="titled"><span>{me.name}</span><small>{me.role.label}</small></span>
      </span>
    }
    <menus.MenuLink href="/account">"Change your password"</menus.MenuLink>
    <menus.MenuItem on.click={Server.sign_out("/")}>"Sign out"</menus.MenuItem>
  </menus.Menu>
}
