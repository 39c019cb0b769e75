// What the screens share.
import avatar { Avatar }
import drafts
import icons { Icon }
import router
import widgets/dialog
import widgets/toasts
import ../../src/account { Me }
import ./sign_in { SignInAgain }

// Goes around every screen.
pub view Layout(children: view()) {
  <title>"Flood Board"</title>
  if Server.session_ended { <SignInAgain/> }

  // An invisible screen keeps its typing and its scroll position.
  <div class.signed-out={Server.session_ended}>children()</div>
  <dialog.ConfirmDialog/>
  <toasts.ToastList/>

  // The last title wins, and the screen's may be private.
  if Server.session_ended { <title>"Sign in again"</title> }
}

// Adds the bar along the top, and keeps the screen up to date with what other people do.
pub view Shell(children: view()) in Layout {
  live me = await Server.account.me()

  task live { await Server.follow_changes() }

  <div class="shell">
    <header>
      <Brand/>
      if @me is some(person) { <MainLinks me={person}/> }
      <AccountCorner me={@me}/>
    </header>
    <main class="flow">children()<drafts.UnsavedDrafts/></main>
  </div>
}

// Goes around a screen that is only a small form or a message.
pub view Narrow(children: view()) in Layout {
  <main class="flow narrow alone"><Brand/>children()</main>
}

view Brand() {
  <a class="brand" href="/"><Icon name={icons.waves}/>"Flood Board"</a>
}

// The bar has room for this many. The board has the rest.
const max_village_links = 2

view MainLinks(me: Me) {
  live section = router.segments().first() else ""

  <nav>
    <NavLink to="/" label="Board" icon={icons.map_pinned} is_current={@section == ""}/>
    for i, village in me.villages if i < max_village_links {
      <NavLink
        to="/villages/{village.id}"
        label={village.name}
        icon={icons.house}
        is_current={router.segments().has(village.id)}
      />
    }
    if me.may_coordinate {
      <NavLink
        to="/places"
        label="Places"
        icon={icons.milestone}
        is_current={@section == "places"}
      />
      <NavLink to="/people" label="People" icon={icons.users} is_current={@section == "people"}/>
    }
  </nav>
}

view NavLink(to: Href, label: Str, icon: icons.Drawing, is_current: Bool) {
  <a href={to} aria-current={if is_current { "page" }}>
    <Icon name={icon}/>{label}
  </a>
}

view AccountCorner(me: Me?) {
  <div class="row screen-only">
    if me is some(person) {
      <a class="account" href="/account" aria-label="Your account">
        <Avatar name={person.name}/>
        <span class="wide-only">{person.name}</span>
      </a>
      <button class="ghost small" on.click={Server.sign_out("/")}>"Sign out"</button>
    } else {
      <a class="button small" href="/sign-in">"Volunteer sign-in"</a>
    }
  </div>
}

// A name in a line of text. Its script or its invisible characters could otherwise turn what
// follows it backward, such as a phone number.
pub view PersonName(name: Str) { <bdi class="person">{name}</bdi> }

// An input and its label. If what's typed is refused, Stet puts the reason after the label, inside
// the div.
pub view Field(label: Str, hint: Str = "", ...input) {
  <div>
    <label>
      {label}
      <input aria-label={label} .../>
      if not hint.is_empty() { <small>{hint}</small> }
    </label>
  </div>
}

// A dialog for one form, with its heading.
pub view FormDialog(heading: Str, on.close, children: view()) {
  <dialog.Dialog class="form-dialog" aria-label={heading} on.close={on.close()}>
    <h2>{heading}</h2>
    children()
  </dialog.Dialog>
}

pub view FormButtons(label: Str = "Save", on.cancel) {
  <footer>
    <button class="primary">{label}</button>
    <button type="button" on.click={on.cancel()}>"Cancel"</button>
  </footer>
}
