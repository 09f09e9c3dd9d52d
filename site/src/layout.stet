// The frames that go around the screens.
import avatar { Avatar }
import icons { Icon }
import router
import widgets/dialog
import widgets/toasts
import ../../src/account
import ./sign_in { SignInAgain }
import ./taking { TakingDialog }

// Goes around every screen.
pub view Layout(children: view()) {
  <title>"Where to Look First"</title>
  if Server.session_ended { <SignInAgain/> }

  // An invisible screen keeps its typing and its scroll position.
  <div class.signed-out={Server.session_ended}>
    children()
    <dialog.ConfirmDialog/>
    <toasts.ToastList/>
  </div>

  // The last title wins, and the screen's may be private.
  if Server.session_ended { <title>"Sign in again"</title> }
}

// Goes around the screens that need an account.
pub view Shell(children: view()) in Layout {
  live name = await Server.account.my_name()
  live is_custodian = await Server.account.is_custodian()

  // Two people who are hunting for the same thing see each other's reports as they're made.
  task live { await Server.follow_changes() }

  <div class="shell">
    <header>
      <Brand/>
      <nav>
        <NavLink section="things" href="/" icon={icons.search} label="Find"/>
        <NavLink section="rooms" href="/rooms" icon={icons.door_open} label="Rooms"/>
        <NavLink section="reports" href="/reports" icon={icons.clipboard_list} label="My reports"/>
        if @is_custodian {
          <NavLink section="homes" href="/homes" icon={icons.house} label="Homes"/>
          <NavLink section="setup" href="/setup/things" icon={icons.settings} label="Setup"/>
        }
      </nav>
      <div class="row account">
        <a href="/account" aria-label="Your account"><Avatar name={@name}/></a>
        <button class="ghost small" on.click={Server.sign_out("/")}>"Sign out"</button>
      </div>
    </header>
    <main class="flow">children()</main>
  </div>
  <TakingDialog/>
}

// Goes around what's shown outside the app, such as the sign-in form.
pub view Doorstep(children: view()) {
  <main class="doorstep">
    <div class="pitch">
      <Brand/>
      <p class="slogan">"The ladder is " <em>"somewhere."</em></p>
      <p>
        "See where it was last, where it tends to end up, and which rooms a colleague has already tried."
      </p>
    </div>
    <div class="stack">children()</div>
  </main>
}

view Brand() {
  <a class="brand" href="/">
    <span class="mark"><Icon name={icons.footprints}/></span>"Where to Look First"
  </a>
}

view NavLink(section: Str, icon: icons.Drawing, label: Str, ...a) {
  <a aria-current={if current_section() == section { "page" }} ...>
    <Icon name={icon}/>
    {label}
  </a>
}

fn current_section() -> Text { router.segments().first() else "things" }
