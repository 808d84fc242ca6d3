// What the screens share.
import avatar { Avatar }
import icons { Icon }
import router
import widgets/dialog
import widgets/toasts
import ../../src/account
import ../../src/notices
import ./sign_in { SignInAgain }

// Goes around every screen.
pub view Layout(children: view()) {
  <title>"Nest Watch Roster"</title>
  if Server.session_ended { <SignInAgain/> }

  // An invisible screen keeps its typing and its scroll position.
  <div class.signed-out={Server.session_ended}>children()</div>

  // The last title wins, and the screen's may be private.
  if Server.session_ended { <title>"Sign in again"</title> }
}

// Goes around the screens for someone who can't sign in yet.
pub view Porch(children: view()) in Layout { <main class="flow narrow">children()</main> }

// Goes around the screens that need an account.
pub view Shell(children: view()) in Layout {
  live name = await Server.account.my_name()
  live is_coordinator = await Server.account.is_coordinator()
  live changes = await Server.notices.mine()
  live unread = @changes.count(it => not it.is_read)

  task live { await Server.follow_changes() }

  <div class="shell">
    <header>
      <a class="brand" href="/"><Icon name={icons.bird}/>"Nest Watch"</a>
      <nav>
        <NavLink href="/">
          <Icon name={icons.binoculars}/>
          "My shifts"
          if @unread > 0 {
            <span class="badge warning" title="Unread changes">{@unread}</span>
          }
        </NavLink>
        <NavLink href="/roster"><Icon name={icons.calendar_days}/>"Roster"</NavLink>
        if @is_coordinator {
          <NavLink href="/season"><Icon name={icons.chart_gantt}/>"Season"</NavLink>
          <NavLink href="/nests"><Icon name={icons.egg}/>"Nests"</NavLink>
          <NavLink href="/people"><Icon name={icons.users}/>"Members"</NavLink>
        }
      </nav>
      <div class="row">
        <a class="button ghost" href="/account" aria-label="Your account">
          <Avatar name={@name}/>
          <span class="wide-only">{@name}</span>
        </a>
        <button class="ghost" on.click={Server.sign_out("/")}>"Sign out"</button>
      </div>
    </header>
    <main class="flow">children()</main>
  </div>
  <dialog.ConfirmDialog/>
  <toasts.ToastList/>
}

// Goes around the coordinator's screens. The server refuses their calls to anyone else too.
pub view Office(children: view()) in Shell {
  live is_coordinator = await Server.account.is_coordinator()

  if @is_coordinator { children() } else { <h1>"This screen is for the coordinator."</h1> }
}

view NavLink(href: Href, children: view()) {
  live is_current = "/{router.segments().first() else ""}" == "{href}"

  <a href={href} aria-current={if @is_current { "page" }}>
    children()
  </a>
}

// An input and its label. If what's typed is refused, Stet puts the reason after the label, inside
// the div.
pub view Field(label: Str, ...input) {<div><label>{label} <input .../></label></div>}
