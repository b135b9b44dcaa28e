// A return or an explanation that hasn't been sent comes back whole, until it's given up.
import test_tabs { BrowserTab, css, open_tab }
import server/scenarios { move_clock, wait }
import ../share/amounts { range }
import ../share/months { month }
import ./account { sign_in_by_form, signed_in }
import ./firm { Firm, first_page, new_firm, proposal }
import ./main { play }
import ./people { invited }
import ./returns

with scenarios, test_tabs

const last_month = "Last month that it applies"

test "an unsent return is whole after its tab is closed, or in a second tab" {
  way = each("closed elsewhere", "closed for 25 hours", "left open")
  play(() => {
    firm = new_firm()
    first = begin_november(firm)
    if way == "closed elsewhere" { first.click("Explanations") }
    if way != "left open" { first.close() }
    wait(if way == "closed for 25 hours" { 25h } else { 1m })

    tab = firm.ann.open_tab(november(firm))
    if way == "left open" { tab.click("Continue here") }
    expect_whole(firm, tab)
  })
}

test "an unsent correction is whole when it's opened again" {
  play(() => {
    firm = new_firm()
    firm.file("2026-11", 20_000, 0)
    tab = begin_november(firm)
    tab.click("My branch")
    tab.click("November 2026")
    tab.click("Correct a figure")
    expect_whole(firm, tab)
  })
}

test "discarding a return discards its reasons" {
  play(() => {
    firm = new_firm()
    tab = begin_november(firm)
    tab.click("My branch")
    tab.click("File November 2026")
    wait(2s)
    tab.click("Discard")
    fill(tab, [("Wages", "23000")])
    expect reason_in(tab) == ["", "", "", "2026-11"]
  })
}

test "discarded terms give way to the suggested ones" {
  play(() => {
    firm = new_firm()
    firm.explain(firm.refit())
    firm.accept(1)
    tab = firm.ann.open_tab("/branches/{firm.leeds}/returns/2026-12/file")
    fill(tab, [("Wages", "27000")])
    fill_reason(tab, "Anything goes", "1000", "90000", "June 2027")
    tab.click("My branch")
    tab.click("File December 2026")
    wait(2s)
    tab.click("Discard")
    fill(tab, [("Wages", "27000")])
    expect reason_in(tab) == ["", "24,000", "27,000", "2027-01"]
  })
}

test "unsent work outlasts a sign-in that runs out, and is shown to nobody else" {
  set_time_limit(5m)
  is_cy_first = each(false, true)
  play(() => {
    firm = new_firm()
    _ = invited("cy", :manager, firm.leeds)
    move_clock(24h * 29 + 23h)
    first = begin_november(firm)
    begin_explaining_refunds(firm, first)
    first.close()
    wait(2h)

    tab = open_tab(november(firm), browser: "ann")
    expect tab.is_visible("Sign in") and not shows_typing(tab)
    if is_cy_first {
      sign_in_by_form(tab, "cy", "a-password")
      expect_both_forms_empty(firm, tab)
      tab.click("Sign out")
      tab.visit(november(firm))
    }

    sign_in_by_form(tab, "ann", "a-password")
    expect shows_typing(tab)
    expect_whole(firm, tab)
    tab.visit(explaining_refunds(firm))
    expect tab.value("Reason") == "A recall"
  })
}

test "signing out on another screen erases every form" {
  play(() => {
    firm = new_firm()
    tab = begin_november(firm)
    begin_explaining_refunds(firm, tab)
    tab.click("Explanations")
    tab.click("Sign out")
    sign_in_by_form(tab, "ann", "a-password")
    expect_both_forms_empty(firm, tab)
  })
}

pub fn november(firm: Firm) -> Text { "/branches/{firm.leeds}/returns/2026-11/file" }

// Ann fills in November's return, with a reason for its wages, and doesn't file it.
pub fn begin_november(firm: Firm) -> BrowserTab {
  tab = firm.ann.open_tab(november(firm))
  fill(tab, [("Wages", "25000"), ("Refunds", "0")])
  fill_reason(tab, "Refit of the shop", "24000", "26000", "January 2027")
  tab
}

fn explaining_refunds(firm: Firm) -> Text { "/branches/{firm.leeds}/lines/{firm.refunds}/explain" }

fn begin_explaining_refunds(firm: Firm, tab: BrowserTab) {
  tab.visit(explaining_refunds(firm))
  fill(tab, [("Reason", "A recall")])
}

fn fill_reason(tab: BrowserTab, reason: Str, low: Str, high: Str, last: Str) {
  fill(tab, [("Reason", reason), ("Lowest", low), ("Highest", high), (last_month, last)])
}

pub fn fill(tab: BrowserTab, entries: [(Str, Str)]) {
  for (label, text) in entries {
    tab.type(label, text)
    wait(1s)
  }
}

fn reason_in(tab: BrowserTab) -> List<Text> {
  ["Reason", "Lowest", "Highest", last_month].map(label => tab.value(label))
}

// All that `begin_november` typed is in its field, and filing sends just that.
fn expect_whole(firm: Firm, tab: BrowserTab) {
  expect (tab.value("Wages"), tab.value("Refunds")) == ("25000", "0")
  expect reason_in(tab) == ["Refit of the shop", "24000", "26000", "2027-01"]
  tab.click(css("form .primary"))

  ann = signed_in("ann")
  filed = ann.send(Server.returns.show(firm.leeds, month("2026-11"))).readings
  expect filed.map(it => it.figure.amount) == [25_000, 0]
  expect first_page(ann).map(it => (it.reason.text, it.terms))
    == [("Refit of the shop", firm.refit().terms)]
}

fn shows_typing(tab: BrowserTab) -> Bool {
  ["Refit of the shop", "24000", "A recall"].any(typed => tab.screen().contains(typed))
}

fn expect_both_forms_empty(firm: Firm, tab: BrowserTab) {
  tab.visit(explaining_refunds(firm))
  wait(2s)
  expect tab.value("Reason") == "" and not shows_typing(tab)
  tab.visit(november(firm))
  wait(2s)
  expect (tab.value("Wages"), tab.value("Refunds")) == ("", "")
  fill(tab, [("Wages", "25000")])
  expect reason_in(tab) == ["", "", "", "2026-11"] and not shows_typing(tab)
}

// ## Every form, and every way of leaving it

type Form = first_return | correction | explanation | revision

type Absence =
  | reload
  | link_and_back
  | closed_elsewhere
  | closed_for_a_day
  | second_tab
  | colleague_files

type Ending = discard | cancel | sign_out

// This reads every field on the screen, so one that's added to a form has to be kept too.
test "all that's typed comes back until it's given up, and then none of it does" {
  set_time_limit(10m)
  (form, ending) = (each(Form.all), each(Ending.all))
  play(() => {
    firm = new_firm()
    var tab = firm.ann.open_tab(prepare(firm, form))
    untouched = fields_once_begun(tab, form)
    if form is :first_return | :correction {
      fill(tab, [("Refunds", "5")])
      fill_reason(tab, "Refit of the shop", "£24,000", "26k", "January 2027")
    } else {
      fill(tab, [("Reason", "Refit of the shop"), ("Lowest", "£24,000"), ("Highest", "26k")])
      fill(tab, [("First month", "November 2026"), ("Last month", "January 2027")])
    }

    typed = fields(tab)
    expect typed.all(it => it.starts_with("Wages:") or not untouched.has(it))
    for absence in Absence.all {
      tab = come_back(firm, tab, absence)
      expect fields(tab) == typed
    }

    tab = give_up(firm, tab, ending)
    other_device = signed_in("ann").open_tab(tab.address(), browser: "phone")
    expect fields_once_begun(tab, form) == fields_once_begun(other_device, form)
    expect not tab.screen().contains("Refit of the shop")
  })
}

// Gives the form's address.
fn prepare(firm: Firm, form: Form) -> Text {
  if form is :correction { firm.file("2026-11", 20_000, 0) }
  if form is :revision {
    firm.explain(proposal(firm.wages, range(1, 2), "2026-12", "2026-12"))
  }

  match form {
    :first_return | :correction => november(firm)
    :explanation => "/branches/{firm.leeds}/lines/{firm.wages}/explain"
    :revision => "/branches/{firm.leeds}/lines/{firm.wages}/explain?follows=1"
  }
}

// Gives each field that shows, as in `Wages: "25000"`.
fn fields(tab: BrowserTab) -> List<Text> {
  tab.screen().split('<').list()[1..].map(rest => Text(rest.cut('>').0))
}

// A return only shows the fields for a reason once it has an odd figure.
fn fields_once_begun(tab: BrowserTab, form: Form) -> List<Text> {
  if form is :first_return | :correction { fill(tab, [("Wages", "25000")]) }
  fields(tab)
}

// Gives the tab in which Ann then has the form open.
fn come_back(firm: Firm, left: BrowserTab, absence: Absence) -> BrowserTab {
  address = left.address()
  var tab = copy left
  match absence {
    :reload => tab.reload()
    :link_and_back => {
      tab.click("Explanations")
      tab.back()
    }
    :second_tab => tab = open_tab(address, browser: "ann")
    else => {
      if absence is :closed_elsewhere { tab.click("Explanations") }
      tab.close()
      if absence is :colleague_files { firm.file("2026-11", 21_000, 9) }
      wait(if absence is :closed_for_a_day { 25h } else { 1m })
      tab = open_tab(address, browser: "ann")
    }
  }

  wait(2s)
  if absence is :second_tab {
    tab.click("Continue here")
    wait(2s)
    left.close()
  }

  tab
}

// Gives the tab in which Ann then has the form open again.
fn give_up(firm: Firm, left: BrowserTab, ending: Ending) -> BrowserTab {
  address = left.address()
  match ending {
    :discard => {
      tab = come_back(firm, left, :link_and_back)
      tab.click("Discard")
      return tab
    }
    :cancel => left.click("Cancel")
    :sign_out => {
      left.click("Sign out")
      sign_in_by_form(left, "ann", "a-password")
    }
  }

  left.visit(address)
  wait(2s)
  copy left
}
