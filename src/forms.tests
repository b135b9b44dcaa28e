// What the page's tests share: filling in Ann's forms, leaving them, and reading them back.
import test_tabs { BrowserTab, css, open_tab }
import server/scenarios { anonymous, becomes_true, checkpoint, move_clock, wait }
import ../share/months { month, month_of }
import ./account { mailed_code, sign_in_by_form, signed_in }
import ./firm { Firm, first_page }
import ./people { invited }
import ./reset
import ./returns

// ## Filling in

pub fn november(firm: Firm) -> Text { "/branches/{firm.leeds}/returns/2026-11/file" }

pub fn explaining(firm: Firm, line_id: Str) -> Text {
  "/branches/{firm.leeds}/lines/{line_id}/explain"
}

// It pauses after each entry, since a figure is only judged once the typing stops.
pub fn fill(tab: BrowserTab, entries: [(Str, Str)]) {
  for (label, text) in entries {
    tab.type(label, text)
    wait(1s)
  }
}

const last_month = "Last month that it applies"

pub fn fill_reason(tab: BrowserTab, reason: Str, low: Str, high: Str, last: Str) {
  fill(tab, [("Reason", reason), ("Lowest", low), ("Highest", high), (last_month, last)])
}

// Ann fills in November's return, with a reason for its wages, and doesn't file it.
pub fn begin_november(firm: Firm) -> BrowserTab {
  tab = firm.ann.open_tab(november(firm))
  fill(tab, [("Wages", "25000"), ("Refunds", "0")])
  fill_reason(tab, "Refit of the shop", "24000", "26000", "January 2027")
  tab
}

// ## Reading back

pub fn reason_in(tab: BrowserTab) -> List<Text> {
  ["Reason", "Lowest", "Highest", last_month].map(label => tab.value(label))
}

pub fn shows_typing(tab: BrowserTab) -> Bool {
  ["Refit of the shop", "24000", "A recall"].any(typed => tab.screen().contains(typed))
}

// All that `begin_november` typed is in its field, and filing sends just that.
pub fn expect_whole(firm: Firm, tab: BrowserTab) {
  expect (tab.value("Wages"), tab.value("Refunds")) == ("25000", "0")
  expect reason_in(tab) == ["Refit of the shop", "24000", "26000", "2027-01"]
  tab.click(css("form .primary"))

  filed = signed_in("ann").send(Server.returns.show(firm.leeds, month("2026-11"))).readings
  expect filed.map(it => it.figure.amount) == [25_000, 0]
  expect_refit_was_sent(firm)
}

// Leeds has sent just one explanation, which is the one that `begin_november` types.
pub fn expect_refit_was_sent(firm: Firm) {
  expect first_page(signed_in("ann")).map(it => (it.reason.text, it.terms))
    == [("Refit of the shop", firm.refit().terms)]
}

// ## Leaving

pub type Absence =
  | reload
  | link_and_back
  | closed_elsewhere
  | closed_for_a_day
  | second_tab
  | colleague_files
  | sign_in_runs_out_while_open
  | sign_in_runs_out_while_closed
  | colleague_uses_the_device
  | password_reset

// Gives the tab in which Ann then has the form open.
pub fn come_back(firm: Firm, left: BrowserTab, absence: Absence) -> BrowserTab {
  address = left.address()
  var tab = copy left
  match absence {
    :reload => tab.reload()
    :link_and_back => {
      tab.click("Explanations")
      tab.back()
    }
    :closed_elsewhere => {
      tab.click("Explanations")
      tab = reopen(tab, address, () => wait(1m))
    }
    :closed_for_a_day => tab = reopen(tab, address, () => wait(25h))
    :second_tab => {
      tab = open_tab(address, browser: "ann")
      tab.click("Continue here")
      wait(2s)
      left.close()
    }
    :colleague_files => tab = reopen(tab, address, () => firm.file("2026-11", 21_000, 9))
    :sign_in_runs_out_while_open => {
      move_clock(24h * 31)
      expect becomes_true(1m, () => tab.is_visible("Your session has ended."))
      sign_in_as_ann(tab)
    }
    :sign_in_runs_out_while_closed => {
      tab = reopen(tab, address, () => move_clock(24h * 31))
      sign_in_as_ann(tab)
    }
    :colleague_uses_the_device => {
      tab = reopen(tab, address, () => move_clock(24h * 31))
      _ = invited("cy", :manager, firm.leeds)
      sign_in_by_form(tab, "cy", "a-password")
      wait(2s)
      expect not shows_typing(tab)
      tab.click("Sign out")
      tab.visit(address)
      sign_in_as_ann(tab)
    }
    :password_reset => {
      since = checkpoint()
      anonymous().send(Server.reset.send_link("ann@example.com"))
      tab.visit("/reset#{mailed_code("ann", since)}")
      tab.type("Password", "a-password")
      tab.click("Set password")
      tab.click("Sign in with it")
      tab.visit(address)
      sign_in_as_ann(tab)
    }
  }

  // A new explanation's form suggests this month, so a draft from an earlier one waits to be taken.
  wait(2s)
  may_wait = address.ends_with("/explain") and month_of(Clock.now()) > month("2027-03")
  if may_wait and tab.is_visible("Continue here") { tab.click("Continue here") }

  tab
}

fn reopen(tab: BrowserTab, address: Str, meanwhile: fn()) -> BrowserTab {
  tab.close()
  meanwhile()
  open_tab(address, browser: "ann")
}

pub fn sign_in_as_ann(tab: BrowserTab) {
  expect not shows_typing(tab)
  sign_in_by_form(tab, "ann", "a-password")
}
