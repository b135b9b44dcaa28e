// What the screens share.
import avatar { Avatar }
import drafts
import icons { Icon }
import router
import widgets/dialog
import widgets/toasts
import widgets/tooltips
import ../../src/account { Me }
import ./sign_in { SignInAgain }
import ./sign_out { sign_out }

// Goes around every screen.
pub view Layout(children: view()) {
  <title>"Explain It Once"</title>
  if Server.session_ended { <SignInAgain/> }

  // An invisible screen keeps its typing and its scroll position.
  <div class.signed-out={Server.session_ended}>children()</div>

  // The last title wins, and the screen's may be private.
  if Server.session_ended { <title>"Sign in again"</title> }
}

// Goes around the screens that need no account.
pub view Porch(children: view()) in Layout { <Centered>children()</Centered> }

pub view Centered(children: view()) {
  <main class="flow narrow porch">
    <hgroup>
      <Brand/>
      <p>"Monthly branch returns, where an odd figure only needs explaining once."</p>
    </hgroup>
    children()
  </main>
}

// Goes around the screens of someone who has signed in.
pub view Shell(children: view()) in Layout {
  live me = await Server.account.me()
  var first_job = (@me.role, @me.branch_id)
  live is_moved = (@me.role, @me.branch_id) != @first_job

  task live { await Server.follow_changes() }

  // Back and Forward show a screen's last results, which only a reload makes the tab forget. Going
  // back can cancel a slow reload, so it's asked for again.
  task forget_old_screens {
    run while @is_moved
    restart on router.url

    Nav.reload()
  }

  if @is_moved {
    <Centered>
      <p role="status">"Your role or branch has changed. Reload the page to go on."</p>
    </Centered>
    return
  }

  <div class="shell side">
    <header>
      <Brand/>
      <nav>
        if @me.may_review {
          <a href="/" aria-current={current([""])}><Icon name={icons.inbox}/>"To review"</a>
          <a href="/branches" aria-current={current(["branches"])}>
            <Icon name={icons.store}/>"Branches"
          </a>
        } else {
          <a href="/" aria-current={current(["", "branches"])}>
            <Icon name={icons.store}/>"My branch"
          </a>
        }
        <a href="/explanations" aria-current={current(["explanations"])}>
          <Icon name={icons.messages_square}/>"Explanations"
        </a>
        if @me.may_review {
          <a href="/range-changes" aria-current={current(["range-changes"])}>
            <Icon name={icons.history}/>"Range changes"
          </a>
        }
        if @me.may_set_up {
          <a href="/set-up/lines" aria-current={current(["set-up"])}>
            <Icon name={icons.settings_2}/>"Set-up"
          </a>
        }
      </nav>
      <div class="row account">
        <a href="/account" aria-label="Your account">
          <Avatar name={@me.name}/>
          <span class="wide-only">{@me.name}<small>{@me.role.label}</small></span>
        </a>
        <button class="ghost icon end" aria-label="Sign out" on.click={sign_out()}>
          <Icon name={icons.log_out}/>
        </button>
      </div>
    </header>
    <main class="flow">
      children()

      // What they typed for their old branch is kept, in case they're moved back.
      <div hidden={is_for_another_branch(router.shown_url(), @me)}><drafts.UnsavedDrafts/></div>
    </main>
  </div>
  <dialog.ConfirmDialog/>
  <toasts.ToastList/>
  <tooltips.Tooltips/>
}

fn is_for_another_branch(address: Str, me: Me) -> Bool {
  rest = address.strip_prefix("/branches/") else return false
  not me.may_review and me.branch_id != rest.cut('/').0
}

view Brand() {
  <a class="brand" href="/"><Icon name={icons.message_square_quote}/>"Explain It Once"</a>
}

// Gives `aria-current` for a link, if the address begins with one of these parts.
fn current(parts: [Str]) -> Literal? {
  if parts.has(router.segments().first() else "") { "page" } else { none }
}

// An input and its label. If what's typed is refused, Stet puts the reason after the label, inside
// the div.
pub view Field(label: Str, ...input) {<div><label>{label} <input .../></label></div>}
