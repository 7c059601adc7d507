// What the screens share.
import icons { Icon }
import router
import widgets/dialog
import widgets/toasts
import widgets/tooltips
import ../../src/account
import ../../src/mosque
import ./sign_in { SignInAgain }

// Goes around every screen.
view Layout(children: view()) {
  <title>"Prayer times"</title>
  if Server.session_ended { <SignInAgain/> }

  // An invisible screen keeps its typing and its scroll position.
  <div class.signed-out={Server.session_ended}>children()</div>
  <dialog.ConfirmDialog/>
  <toasts.ToastList/>
  <tooltips.Tooltips/>

  // The last title wins, and the screen's may be private.
  if Server.session_ended { <title>"Sign in again"</title> }
}

// The header, which offers each person the screens that they may use.
pub view Shell(children: view()) in Layout {
  live mosque_name = await Server.mosque.name()
  live viewer = await Server.account.viewer()
  live duties = @viewer?.duties else []

  task live { await Server.follow_changes() }

  <div class="shell">
    <header>
      <a class="brand" href="/"><Icon name={icons.moon_star}/>{@mosque_name}</a>
      <nav aria-label="Main">
        <NavLink to="/"><Icon name={icons.sun}/>"Today"</NavLink>
        <NavLink to="/timetable"><Icon name={icons.calendar_days}/>"Timetable"</NavLink>
        if @duties.has(:see_figures) {
          <NavLink to="/months"><Icon name={icons.clipboard_list}/>"Planning"</NavLink>
          <NavLink to="/people"><Icon name={icons.users}/>"People"</NavLink>
        }
        if @duties.has(:set_up) {
          <NavLink to="/mosque"><Icon name={icons.settings}/>"Mosque"</NavLink>
        }
      </nav>
      <div class="row screen-only">
        if @viewer is some(viewer) {
          <a href="/account" class="button ghost"><Icon name={icons.circle_user}/>{viewer.name}</a>
        } else {
          <a href="/months" class="button ghost">"Staff sign-in"</a>
        }
      </div>
    </header>
    <main class="flow">children()</main>
  </div>
}

view NavLink(to: Href, children: view()) {
  live is_current = to == "/{router.segments().first() else ""}"

  <a href={to} aria-current={if @is_current { "page" }}>
    children()
  </a>
}

// An input and its label. If what's typed is refused, Stet puts the reason after the label, inside
// the div.
pub view Field(label: Str, ...input) {<div><label>{label} <input .../></label></div>}
