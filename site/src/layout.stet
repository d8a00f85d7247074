// What the screens share.
import avatar { Avatar }
import icons { Icon }
import router
import widgets/dialog
import widgets/toasts
import widgets/tooltips
import ../../src/account
import ./sign_in { SignInAgain }

// Goes around every screen.
pub view Layout(children: view()) {
  <title>"Notes Through the Wall"</title>
  if Server.session_ended { <SignInAgain/> }

  // An invisible screen keeps its typing and its scroll position.
  <div class.signed-out={Server.session_ended}>
    children()
    <dialog.ConfirmDialog/>
    <toasts.ToastList/>
    <tooltips.Tooltips/>
  </div>

  // The last title wins, and the screen's may be private.
  if Server.session_ended { <title>"Sign in again"</title> }
}

// Goes around the screens that a visitor can see.
pub view Lobby(children: view()) in Layout { <main class="flow narrow">children()</main> }

// Goes around the screens that need an account.
pub view Shell(children: view()) in Layout {
  live me = await Server.account.me()
  live section = router.segments().first() else "notes"

  task live { await Server.follow_changes() }

  <div class="shell">
    <header>
      <a class="brand" href="/"><Icon name={icons.brick_wall}/>"Notes Through the Wall"</a>
      <nav>
        <a href="/" aria-current={if @section == "notes" { "page" }}>
          <Icon name={icons.sticky_note}/>
          "Notes"
        </a>
        if @me.may_write {
          <a href="/write" aria-current={if @section == "write" { "page" }}>
            <Icon name={icons.pen_line}/>
            "Write"
          </a>
        }
        if @me.is_superintendent {
          <a href="/building" aria-current={if @section == "building" { "page" }}>
            <Icon name={icons.building}/>
            "Building"
          </a>
          <a href="/people" aria-current={if @section == "people" { "page" }}>
            <Icon name={icons.users}/>
            "People"
          </a>
        }
      </nav>
      <div class="row">
        <a class="person" href="/account" aria-label="Your account">
          <Avatar name={@me.name}/>
          <span class="wide-only">{@me.name}</span>
        </a>
        <button
          class="ghost icon"
          aria-label="Sign out"
          data-tip="Sign out"
          on.click={Server.sign_out("/")}
        >
          <Icon name={icons.log_out}/>
        </button>
      </div>
    </header>
    <main class="flow">children()</main>
  </div>
}

pub view NoApartment() {
  <p class="alert">
    "You can send and get notes once the superintendent has given you an apartment."
  </p>
}

// An input and its label. If what's typed is refused, Stet puts the reason after the label, inside
// the div.
pub view Field(label: Str, ...input) {<div><label>{label} <input .../></label></div>}

// A radio button that always shows `is_chosen`. It needs a name, to be in a group, and a form's
// named field only takes `checked` for its default. So `form=""` leaves it out of the form.
// Clicking one that's already chosen is a choice too, though the browser sends no `change`.
pub view Radio(is_chosen: Bool, on.choose, ...input) {
  <input
    type="radio"
    form=""
    checked={is_chosen}
    on.click={if is_chosen { on.choose() }}
    on.change={on.choose()}
    ...
  />
}
