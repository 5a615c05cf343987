// What the screens share.
import drafts
import icons { Icon }
import router
import widgets/dialog
import widgets/toasts
import ../../src/account
import ../../src/polls { Status }
import ./sign_in { SignInAgain }
import ./words { Wording }

// Goes around every screen.
pub view Layout(children: view()) {
  <title>"Ask the Adjoining Apartments"</title>
  if Server.session_ended { <SignInAgain/> }

  // An invisible screen keeps its typing and its scroll position.
  <div class.signed-out={Server.session_ended}>children()</div>
  <dialog.ConfirmDialog/>
  <toasts.ToastList/>

  // The last title wins, and the screen's may be private.
  if Server.session_ended { <title>"Sign in again"</title> }
}

// Goes around the screens that need no account.
pub view Doorstep(children: view()) in Layout { <main class="flow narrow">children()</main> }

// Goes around the screens of someone who is signed in.
pub view Shell(children: view()) in Layout {
  live me = await Server.account.me()

  // Shows what the neighbors do meanwhile.
  task live { await Server.follow_changes() }

  <div class="shell">
    <header>
      <a class="brand" href="/"><Icon name={icons.building_2}/>"Adjoining"</a>
      <nav>
        <NavLink section="" icon={icons.house} label="Home"/>
        if @me.home is not none { <NavLink section="ask" icon={icons.hand} label="Ask"/> }
        if @me.is_manager or @me.home is not none {
          <NavLink section="requests" icon={icons.list_checks} label="Requests"/>
          <NavLink section="rules" icon={icons.scroll_text} label="Rules"/>
          <NavLink section="building" icon={icons.building} label="Building"/>
        }
        if @me.is_manager {
          <NavLink section="people" icon={icons.users} label="People"/>
        }
      </nav>
      <div class="row account-links">
        <a href="/account" aria-label="Your account">{@me.name}</a>
        // This waits for unfinished saves itself, and holds even if the tab is closed meanwhile.
        <button class="ghost small" on.click={Server.sign_out("/")}>"Sign out"</button>
      </div>
    </header>
    <main class="flow">children()<drafts.UnsavedDrafts/></main>
  </div>
}

view NavLink(section: Str, icon: icons.Drawing, label: Str) {
  live is_current = (router.segments().first() else "") == section

  // An address can't have an empty hole in its path.
  <a
    href={if section.is_empty() { "/" } else { "/{section}" }}
    aria-current={if @is_current { "page" }}
  >
    <Icon name={icon}/>{label}
  </a>
}

// An input and its label. If what's typed is refused, Stet puts the reason after the label, inside
// the div.
pub view Field(label: Str, ...input) {<div><label>{label} <input .../></label></div>}

// The foot of a form in a dialog.
pub view FormButtons(submit: Str, on.cancel, is_destructive: Bool = false) {
  <footer>
    <button type="button" on.click={on.cancel()}>"Cancel"</button>
    <button class={if is_destructive { "danger" } else { "primary" }}>
      {submit}
    </button>
  </footer>
}

// The field for a mutation's `note`.
pub view NoteField(label: Str, ...textarea) {
  <div><label>{label} <textarea name="note" ...></textarea></label></div>
}

// What follows a radio button in a fieldset of the class `choices`.
pub view ChoiceFace(wording: Wording) { <span><Icon name={wording.icon}/>{wording.text}</span> }

pub view StatusBadge(status: Status) {
  live wording = words.status(status)

  <span class="badge {@wording.tone}"><Icon name={@wording.icon}/>{@wording.text}</span>
}
