// What the screens share.
import avatar { Avatar }
import icons { Icon }
import router
import widgets/dialog
import widgets/toasts
import widgets/tooltips
import ../../src/account { Me }
import ./moves { PermittedDrafts, UntilMoved }
import ./sign_in { SignInAgain }
import ./sign_out { sign_out }

// Goes around every screen.
pub view Layout(children: view()) {
  <title>"Explain It Once"</title>
  if Server.session_ended { <SignInAgain/> }

  // An invisible screen keeps its typing and its scroll position.
  <div class.signed-out={Server.session_ended}>children()</div>

  // The last title wins, and the screen's may be private.
  if Server.session_ended { <title>"Sign in again"</title> }
}

// Goes around the screens that need no account.
pub view Porch(children: view()) in Layout { <Centered>children()</Centered> }

pub view Centered(children: view()) {
  <main class="flow narrow porch">
    <hgroup>
      <Brand/>
      <p>"Monthly branch returns, where an odd figure only needs explaining once."</p>
    </hgroup>
    children()
  </main>
}

// Goes around the screens of someone who has signed in.
pub view Shell(children: view()) in Layout {
  live me = await Server.account.me()

  task live { await Server.follow_changes() }

  <UntilMoved me={@me}>
    <div class="shell side">
      <header><Brand/><Navigation me={@me}/><AccountButtons me={@me}/></header>
      <main class="flow">
        children()
        <PermittedDrafts me={@me}/>
      </main>
    </div>
    <dialog.ConfirmDialog/>
    <toasts.ToastList/>
    <tooltips.Tooltips/>
  </UntilMoved>
}

view Navigation(me: Me) {
  <nav>
    if me.may_review {
      <a href="/" aria-current={current([""])}><Icon name={icons.inbox}/>"To review"</a>
      <a href="/branches" aria-current={current(["branches"])}>
        <Icon name={icons.store}/>"Branches"
      </a>
    } else {
      <a href="/" aria-current={current(["", "branches"])}>
        <Icon name={icons.store}/>"My branch"
      </a>
    }
    <a href="/explanations" aria-current={current(["explanations"])}>
      <Icon name={icons.messages_square}/>"Explanations"
    </a>
    if me.may_review {
      <a href="/range-changes" aria-current={current(["range-changes"])}>
        <Icon name={icons.history}/>"Range changes"
      </a>
    }
    if me.may_set_up {
      <a href="/set-up/lines" aria-current={current(["set-up"])}>
        <Icon name={icons.settings_2}/>"Set-up"
      </a>
    }
  </nav>
}

view AccountButtons(me: Me) {
  <div class="row account">
    <a href="/account" aria-label="Your account">
      <Avatar name={me.name}/>
      <span class="wide-only">{me.name}<small>{me.role.label}</small></span>
    </a>
    <button class="ghost icon end" aria-label="Sign out" on.click={sign_out()}>
      <Icon name={icons.log_out}/>
    </button>
  </div>
}

view Brand() {
  <a class="brand" href="/"><Icon name={icons.message_square_quote}/>"Explain It Once"</a>
}

// Gives `aria-current` for a link, if the address begins with one of these parts.
fn current(parts: [Str]) -> Literal? {
  if parts.has(router.segments().first() else "") { "page" } else { none }
}

// An input and its label. If what's typed is refused, Stet puts the reason after the label, inside
// the div.
pub view Field(label: Str, ...input) {<div><label>{label} <input .../></label></div>}
