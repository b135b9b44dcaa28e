// Once a tab learns that its person's role or branch has changed, it shows nothing that they may no
// longer see. The server refuses them from then on, so this is about what the browser already has.
import drafts
import router
import ../../src/account { Me }
import ./layout { Centered }

// Draws its children until the person is moved, and then reloads the page.
pub view UntilMoved(me: Me, children: view()) {
  var first_job = (me.role, me.branch_id)
  live is_moved = (me.role, me.branch_id) != @first_job

  // Back and Forward show a screen's last results, which only a reload makes the tab forget. Going
  // back can cancel a slow reload, so it's asked for again.
  task forget_old_screens {
    run while @is_moved
    restart on router.url

    Nav.reload()
  }

  if @is_moved {
    <Centered>
      <p role="status">"Your role or branch has changed. Reload the page to go on."</p>
    </Centered>
  } else {
    children()
  }
}

// Lists this screen's unsent work that has no form to go back into. What they typed for an old
// branch is only hidden, in case they're moved back.
pub view PermittedDrafts(me: Me) {
  <div hidden={is_for_another_branch(router.shown_url(), me)}><drafts.UnsavedDrafts/></div>
}

fn is_for_another_branch(address: Str, me: Me) -> Bool {
  branch_id = branch_in(address) else return false
  not me.may_review and me.branch_id != branch_id
}

// A branch's screens are all under /branches/ID.
fn branch_in(address: Str) -> Str? { (try address.strip_prefix("/branches/")).cut('/').0 }
