// A branch's computer may be shared, so its unsent figures don't stay there after a sign-out.
// Stet's `erase_unsent_at_sign_out` would also erase them when a sign-in runs out, so it's done
// here.
import calls

// The screen for choosing a password also signs the browser out, and that erases nothing.
var is_asked_for = false

pub fn sign_out() {
  @is_asked_for = true
  erase_drafts()
  Server.sign_out("/")
}

// A sign-out waits for any form that's being sent, whose draft may be stored again meanwhile.
task finish_signing_out {
  await calls.at_sign_out(() => if @is_asked_for { erase_drafts() })
}

// This area has just this account's drafts. `drafts.discard` would leave one that's being sent.
fn erase_drafts() {
  for key in Storage.keys(:unsent) { _ = Storage.set(:unsent, key, none) }
}
