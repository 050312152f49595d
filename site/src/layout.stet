// What the screens share.
import avatar { Avatar }
import browser
import drafts
import icons { Icon }
import router
import widgets/dialog
import widgets/toasts
import ../../src/account
import ./sign_in { SignInAgain }

// Goes around every screen.
pub view Layout(children: view()) {
  <title>"How Much Did We Miss"</title>
  if Server.session_ended { <SignInAgain/> }

  // An invisible screen keeps its typing and its scroll position.
  <div class.signed-out={Server.session_ended}>children()</div>

  // The last title wins, and the screen's may be private.
  if Server.session_ended { <title>"Sign in again"</title> }
}

// The frame for the screens that a visitor can see.
pub view Lobby(children: view()) {
  <main class="flow narrow lobby">
    <Brand/>
    children()
  </main>
}

// Goes around the screens that need an account.
pub view Shell(children: view()) in Layout {
  live name = await Server.account.my_name()
  live is_lead = await Server.account.is_lead()

  task live { await Server.follow_changes() }

  // A browser may not scroll to a control that's partly in view, or only as far as its caret.
  // style.css says where the bars are.
  task reveal_focus {
    document.on_keyup(event => {
      if event.key == "Tab" and not event.alt_key and not event.ctrl_key and not event.meta_key {
        document.query_selector("main :focus")?.scroll_into_view(block: :nearest)
      }
    })
  }

  <a class="button skip" href="#content">"Skip to the content"</a>
  <div class="shell">
    <header>
      <Brand/>
      <nav aria-label="Main">
        <NavLink href="/" segment="" icon={icons.notebook_pen}>"Your work"</NavLink>
        if @is_lead {
          <NavLink href="/audits" segment="audits" icon={icons.globe}>"Audits"</NavLink>
          <NavLink href="/people" segment="people" icon={icons.users}>"People"</NavLink>
        }
        <NavLink href="/method" segment="method" icon={icons.blend}>"How it works"</NavLink>
      </nav>
      <div class="row">
        <a href="/account" class="account" aria-label="{@name}, your account">
          <Avatar name={@name}/>
          <span class="wide-only">{@name}</span>
        </a>
        <button class="ghost small" on.click={Server.sign_out("/")}>"Sign out"</button>
      </div>
    </header>
    <main id="content" class="flow" tabindex="-1">
      children()
      <drafts.UnsavedDrafts/>
    </main>
  </div>
  <dialog.ConfirmDialog/>
  <toasts.ToastList/>
}

view Brand() {
  <a class="brand" href="/">
    <svg class="logo" viewBox="0 0 30 20" aria-hidden="true">
      <circle class="first" cx="10" cy="10" r="9"/>
      <circle class="second" cx="20" cy="10" r="9"/>
    </svg>
    "How Much Did We Miss"
  </a>
}

view NavLink(href: Href, segment: Str, icon: icons.Drawing, children: view()) {
  <a href={href} aria-current={if (router.segments().first() else "") == segment { "page" }}>
    <Icon name={icon}/>
    children()
  </a>
}

// An input and its label. If what's typed is refused, Stet puts the reason after the label, inside
// the div.
pub view Field(label: Str, ...input) {<div><label>{label} <input .../></label></div>}

// Ends a dialog's form. Cancel drops the form's draft, which Escape would keep.
pub view DraftFooter(button: Str, on.cancel) {
  <footer>
    <button
      type="button"
      on.click={
        form.reset()
        on.cancel()
      }
    >
      "Cancel"
    </button>
    <button class="primary">{button}</button>
  </footer>
}

// Stands in for a list that has no rows.
pub view Empty(icon: icons.Drawing, title: Str, children: view()) {
  <div class="empty">
    <Icon name={icon}/>
    <strong>{title}</strong>
    children()
  </div>
}
