// What the screens share.
import avatar { Avatar }
import icons { Icon }
import locale
import router
import widgets/dialog
import widgets/toasts
import widgets/tooltips
import ../../src/account
import ./sign_in { SignInAgain }

// Goes around every screen.
pub view Layout(children: view()) {
  <title>"Ten Pitches a Day"</title>
  if Server.session_ended { <SignInAgain/> }

  // An invisible screen keeps its typing and its scroll position.
  <div class.signed-out={Server.session_ended}>children()</div>
  <dialog.ConfirmDialog/>
  <toasts.ToastList/>
  <tooltips.Tooltips/>

  // The last title wins, and the screen's may be private.
  if Server.session_ended { <title>"Sign in again"</title> }
}

// Goes around the screens that need no account.
pub view Doorway(children: view()) in Layout { <main class="flow narrow">children()</main> }

// Goes around the screens that need an account.
pub view Shell(children: view()) in Layout {
  live me = await Server.account.me()

  task follow_changes {
    run while @me.side != :buyer

    await Server.follow_changes()
  }

  // Following runs a screen's queries after everyone's every save. Buyers are many, and what they
  // see seldom changes, so they only look now and then.
  task look_for_a_round {
    run while @me.side == :buyer

    loop {
      await sleep(20s)
      Server.refresh()
    }
  }

  <div class="shell">
    <header>
      <a class="brand" href="/"><span class="logo">"10"</span>"Pitches a Day"</a>
      <nav>
        if @me.side == :buyer {
          <NavLink to="inbox"><Icon name={icons.inbox}/>"Inbox"</NavLink>
          <NavLink to="shortlist"><Icon name={icons.star}/>"Shortlist"</NavLink>
          <NavLink to="preferences"><Icon name={icons.list_ordered}/>"Preferences"</NavLink>
        }
        if @me.side == :exhibitor {
          <NavLink to="pitches"><Icon name={icons.megaphone}/>"Pitches"</NavLink>
          <NavLink to="leads"><Icon name={icons.handshake}/>"Leads"</NavLink>
          <NavLink to="booth"><Icon name={icons.store}/>"Booth"</NavLink>
        }
        if @me.is_organizer {
          <NavLink to="rounds"><Icon name={icons.shuffle}/>"Rounds"</NavLink>
          <NavLink to="catalog"><Icon name={icons.layout_list}/>"Catalog"</NavLink>
          <NavLink to="show"><Icon name={icons.settings}/>"Setup"</NavLink>
          <NavLink to="people"><Icon name={icons.users}/>"People"</NavLink>
        }
      </nav>
      <div class="row">
        <a class="me" href="/account" aria-label="Your account">
          <Avatar name={@me.name}/>
          <span class="wide-only">{@me.name}</span>
        </a>
        <button class="ghost small" on.click={Server.sign_out("/")}>"Sign out"</button>
      </div>
    </header>
    <main class="flow">children()</main>
  </div>
}

view NavLink(to: Str, children: view()) {
  <a href="/{to}" aria-current={if router.segments().first() == to { "page" }}>
    children()
  </a>
}

// An input and its label. If what's typed is refused, Stet puts the reason after the label, inside
// the div.
pub view Field(label: Str, hint: Str = "", ...input) {
  <div>
    <label>{label} <input .../></label>
    if not hint.is_empty() { <small class="hint">{hint}</small> }
  </div>
}

// One figure in a `<dl class="stats">`.
pub view Stat(label: Str, figure: Str) { <div><dt>{label}</dt><dd>{figure}</dd></div> }

// Shows a dash if there is nothing to divide by.
pub fn percentage(part: Int, whole: Int) -> Text {
  if whole == 0 { "–" } else { locale.percent(F64(part) / F64(whole)) }
}
