// A return or an explanation that hasn't been sent comes back whole, until it's given up.
import test_tabs { BrowserTab, css, open_tab }
import server/scenarios { anonymous, becomes_true, checkpoint, move_clock, wait }
import ../share/amounts { range }
import ../share/months { month }
import ./account { mailed_code, sign_in_by_form, signed_in }
import ./firm { Firm, first_page, new_firm, proposal }
import ./main { play }
import ./people { invited }
import ./reset
import ./returns

with scenarios, test_tabs

const last_month = "Last month that it applies"

test "an unsent return is whole after its tab is closed, or in a second tab" {
  way = each("closed elsewhere", "closed for 25 hours", "left open")
  play(() => {
    firm = new_firm()
    first = begin_november(firm)
    if way == "closed elsewhere" { first.click("Explanations") }
    if way != "left open" { first.close() }
    wait(if way == "closed for 25 hours" { 25h } else { 1m })

    tab = firm.ann.open_tab(november(firm))
    if way == "left open" { tab.click("Continue here") }
    expect_whole(firm, tab)
  })
}

test "an unsent correction is whole when it's opened again" {
  play(() => {
    firm = new_firm()
    firm.file("2026-11", 20_000, 0)
    tab = begin_november(firm)
    tab.click("My branch")
    tab.click("November 2026")
    tab.click("Correct a figure")
    expect_whole(firm, tab)
  })
}

test "a correction that only gives a reason is kept until it's sent, and no longer" {
  play(() => {
    firm = new_firm()
    firm.file("2026-11", 21_000, 0)
    firm.set_normal_wages("2026-11", range(18_000, 20_000))
    first = firm.ann.open_tab(november(firm))
    fill_reason(first, "Overtime", "20000", "21000", "January 2027")
    tab = come_back(firm, first, :closed_elsewhere)
    expect reason_in(tab) == ["Overtime", "20000", "21000", "2027-01"]

    tab.click("Correct return")
    expect firm.standings("2026-11") == [:in_review, :normal]
    expect tab.texts(css(".history div")) == ["ann filed it."]
    tab.click("Correct a figure")
    fill(tab, [("Wages", "25000")])
    expect reason_in(tab) == ["", "", "", "2026-11"]
  })
}

test "discarding a return discards its reasons" {
  play(() => {
    firm = new_firm()
    tab = begin_november(firm)
    tab.click("My branch")
    tab.click("File November 2026")
    wait(2s)
    tab.click("Discard")
    fill(tab, [("Wages", "23000")])
    expect reason_in(tab) == ["", "", "", "2026-11"]
  })
}

test "discarded terms give way to the suggested ones" {
  play(() => {
    firm = new_firm()
    firm.explain(firm.refit())
    firm.accept(1)
    tab = firm.ann.open_tab("/branches/{firm.leeds}/returns/2026-12/file")
    fill(tab, [("Wages", "27000")])
    fill_reason(tab, "Anything goes", "1000", "90000", "June 2027")
    tab.click("My branch")
    tab.click("File December 2026")
    wait(2s)
    tab.click("Discard")
    fill(tab, [("Wages", "27000")])
    expect reason_in(tab) == ["", "24,000", "27,000", "2027-01"]
  })
}

test "unsent work outlasts a sign-in that runs out, and is shown to nobody else" {
  set_time_limit(5m)
  is_cy_first = each(false, true)
  play(() => {
    firm = new_firm()
    _ = invited("cy", :manager, firm.leeds)
    move_clock(24h * 29 + 23h)
    first = begin_november(firm)
    begin_explaining_refunds(firm, first)
    first.close()
    wait(2h)

    tab = open_tab(november(firm), browser: "ann")
    expect tab.is_visible("Sign in") and not shows_typing(tab)
    if is_cy_first {
      sign_in_by_form(tab, "cy", "a-password")
      expect_both_forms_empty(firm, tab)
      tab.click("Sign out")
      tab.visit(november(firm))
    }

    sign_in_by_form(tab, "ann", "a-password")
    expect shows_typing(tab)
    expect_whole(firm, tab)
    tab.visit(explaining_refunds(firm))
    expect tab.value("Reason") == "A recall"
  })
}

test "signing out on another screen erases every form" {
  play(() => {
    firm = new_firm()
    tab = begin_november(firm)
    begin_explaining_refunds(firm, tab)
    tab.click("Explanations")
    tab.click("Sign out")
    sign_in_by_form(tab, "ann", "a-password")
    expect_both_forms_empty(firm, tab)
  })
}

test "signing out erases a return that's still being sent" {
  fate = each("never arrives", "tab is closed", "is refused")
  play(() => {
    firm = new_firm()
    first = begin_november(firm)
    fill(first, [("Highest", "24500")])  // The server won't take that for wages of £25,000.
    first.set_network(if fate == "is refused" { :late_request(5s) } else { :offline })
    first.click("File return")
    first.click("Sign out")
    wait(if fate == "tab is closed" { 1s } else { 1m })
    first.close()

    tab = test_tabs.open_blank_tab(browser: "ann")
    tab.set_network(:ok)
    tab.visit("/explanations")
    sign_in_as_ann(tab)
    expect_both_forms_empty(firm, tab)
  })
}

pub fn november(firm: Firm) -> Text { "/branches/{firm.leeds}/returns/2026-11/file" }

// Ann fills in November's return, with a reason for its wages, and doesn't file it.
pub fn begin_november(firm: Firm) -> BrowserTab {
  tab = firm.ann.open_tab(november(firm))
  fill(tab, [("Wages", "25000"), ("Refunds", "0")])
  fill_reason(tab, "Refit of the shop", "24000", "26000", "January 2027")
  tab
}

fn explaining_refunds(firm: Firm) -> Text { "/branches/{firm.leeds}/lines/{firm.refunds}/explain" }

fn begin_explaining_refunds(firm: Firm, tab: BrowserTab) {
  tab.visit(explaining_refunds(firm))
  fill(tab, [("Reason", "A recall")])
}

fn fill_reason(tab: BrowserTab, reason: Str, low: Str, high: Str, last: Str) {
  fill(tab, [("Reason", reason), ("Lowest", low), ("Highest", high), (last_month, last)])
}

pub fn fill(tab: BrowserTab, entries: [(Str, Str)]) {
  for (label, text) in entries {
    tab.type(label, text)
    wait(1s)
  }
}

fn reason_in(tab: BrowserTab) -> List<Text> {
  ["Reason", "Lowest", "Highest", last_month].map(label => tab.value(label))
}

// All that `begin_november` typed is in its field, and filing sends just that.
pub fn expect_whole(firm: Firm, tab: BrowserTab) {
  expect (tab.value("Wages"), tab.value("Refunds")) == ("25000", "0")
  expect reason_in(tab) == ["Refit of the shop", "24000", "26000", "2027-01"]
  tab.click(css("form .primary"))

  ann = signed_in("ann")
  filed = ann.send(Server.returns.show(firm.leeds, month("2026-11"))).readings
  expect filed.map(it => it.figure.amount) == [25_000, 0]
  expect first_page(ann).map(it => (it.reason.text, it.terms))
    == [("Refit of the shop", firm.refit().terms)]
}

fn shows_typing(tab: BrowserTab) -> Bool {
  ["Refit of the shop", "24000", "A recall"].any(typed => tab.screen().contains(typed))
}

fn expect_both_forms_empty(firm: Firm, tab: BrowserTab) {
  tab.visit(explaining_refunds(firm))
  wait(2s)
  expect tab.value("Reason") == "" and not shows_typing(tab)
  tab.visit(november(firm))
  wait(2s)
  expect (tab.value("Wages"), tab.value("Refunds")) == ("", "")
  fill(tab, [("Wages", "25000")])
  expect reason_in(tab) == ["", "", "", "2026-11"] and not shows_typing(tab)
}

// ## Every form, and every way of leaving it

type Form = first_return | correction | explanation | revision

type Absence =
  | reload
  | link_and_back
  | closed_elsewhere
  | closed_for_a_day
  | second_tab
  | colleague_files
  | sign_in_runs_out_while_open
  | sign_in_runs_out_while_closed
  | colleague_uses_the_device
  | password_reset

type Ending = discard | cancel | sign_out | sign_out_offline | sign_out_in_another_tab

test "all that's typed comes back, however the form is left" {
  set_time_limit(10m)
  form = each(Form.all)
  play(() => {
    firm = new_firm()
    var tab = begin(firm, form)
    typed = fields(tab)
    for absence in Absence.all {
      tab = come_back(firm, tab, absence)
      expect fields(tab) == typed
    }

    expect_as_new(give_up(firm, tab, :discard), form)
  })
}

test "nothing that's typed comes back, however the form is given up" {
  set_time_limit(5m)
  (form, ending) = (each(Form.all), each(Ending.all))
  play(() => {
    firm = new_firm()
    tab = come_back(firm, begin(firm, form), :closed_elsewhere)
    expect_as_new(give_up(firm, tab, ending), form)
  })
}

// Ann types in every field that shows, so one that's added to a form has to be added here.
fn begin(firm: Firm, form: Form) -> BrowserTab {
  tab = firm.ann.open_tab(prepare(firm, form))
  untouched = fields_once_begun(tab, form)
  if form is :first_return | :correction {
    fill(tab, [("Refunds", "5")])
    fill_reason(tab, "Refit of the shop", "£24,000", "26k", "January 2027")
  } else {
    fill(tab, [("Reason", "Refit of the shop"), ("Lowest", "£24,000"), ("Highest", "26k")])
    fill(tab, [("First month", "November 2026"), ("Last month", "January 2027")])
  }

  expect fields(tab).all(it => it.starts_with("Wages:") or not untouched.has(it))
  tab
}

// The form is just as it is on a device where Ann has never typed in it.
fn expect_as_new(tab: BrowserTab, form: Form) {
  other_device = signed_in("ann").open_tab(tab.address(), browser: "phone")
  expect fields_once_begun(tab, form) == fields_once_begun(other_device, form)
  expect not shows_typing(tab)
}

// Gives the form's address.
fn prepare(firm: Firm, form: Form) -> Text {
  if form is :correction { firm.file("2026-11", 20_000, 0) }
  if form is :revision {
    firm.explain(proposal(firm.wages, range(1, 2), "2026-12", "2026-12"))
  }

  match form {
    :first_return | :correction => november(firm)
    :explanation => "/branches/{firm.leeds}/lines/{firm.wages}/explain"
    :revision => "/branches/{firm.leeds}/lines/{firm.wages}/explain?follows=1"
  }
}

// Gives each field that shows, as in `Wages: "25000"`.
fn fields(tab: BrowserTab) -> List<Text> {
  tab.screen().split('<').list()[1..].map(rest => Text(rest.cut('>').0))
}

// A return only shows the fields for a reason once it has an odd figure.
fn fields_once_begun(tab: BrowserTab, form: Form) -> List<Text> {
  if form is :first_return | :correction { fill(tab, [("Wages", "25000")]) }
  fields(tab)
}

// Gives the tab in which Ann then has the form open.
fn come_back(firm: Firm, left: BrowserTab, absence: Absence) -> BrowserTab {
  address = left.address()
  var tab = copy left
  match absence {
    :reload => tab.reload()
    :link_and_back => {
      tab.click("Explanations")
      tab.back()
    }
    :closed_elsewhere => {
      tab.click("Explanations")
      tab = reopen(tab, address, () => wait(1m))
    }
    :closed_for_a_day => tab = reopen(tab, address, () => wait(25h))
    :second_tab => {
      tab = open_tab(address, browser: "ann")
      tab.click("Continue here")
      wait(2s)
      left.close()
    }
    :colleague_files => tab = reopen(tab, address, () => firm.file("2026-11", 21_000, 9))
    :sign_in_runs_out_while_open => {
      move_clock(24h * 31)
      expect becomes_true(1m, () => tab.is_visible("Your session has ended."))
      sign_in_as_ann(tab)
    }
    :sign_in_runs_out_while_closed => {
      tab = reopen(tab, address, () => move_clock(24h * 31))
      sign_in_as_ann(tab)
    }
    :colleague_uses_the_device => {
      tab = reopen(tab, address, () => move_clock(24h * 31))
      _ = invited("cy", :manager, firm.leeds)
      sign_in_by_form(tab, "cy", "a-password")
      wait(2s)
      expect not shows_typing(tab)
      tab.click("Sign out")
      tab.visit(address)
      sign_in_as_ann(tab)
    }
    :password_reset => {
      since = checkpoint()
      anonymous().send(Server.reset.send_link("ann@example.com"))
      tab.visit("/reset#{mailed_code("ann", since)}")
      tab.type("Password", "a-password")
      tab.click("Set password")
      tab.click("Sign in with it")
      tab.visit(address)
      sign_in_as_ann(tab)
    }
  }

  // A new explanation's form suggests this month, so a draft from an earlier one waits to be taken.
  wait(2s)
  if address.ends_with("/explain") and tab.is_visible("Continue here") {
    tab.click("Continue here")
  }

  tab
}

fn reopen(tab: BrowserTab, address: Str, meanwhile: fn()) -> BrowserTab {
  tab.close()
  meanwhile()
  open_tab(address, browser: "ann")
}

fn sign_in_as_ann(tab: BrowserTab) {
  expect not shows_typing(tab)
  sign_in_by_form(tab, "ann", "a-password")
}

// Gives the tab in which Ann then has the form open again.
fn give_up(firm: Firm, left: BrowserTab, ending: Ending) -> BrowserTab {
  address = left.address()
  match ending {
    :discard => {
      tab = come_back(firm, left, :link_and_back)
      tab.click("Discard")
      return tab
    }
    :cancel => left.click("Cancel")
    :sign_out => left.click("Sign out")
    :sign_out_offline => {
      left.set_network(:offline)
      left.click("Sign out")
      wait(1m)
      left.set_network(:ok)
    }
    :sign_out_in_another_tab => open_tab("/explanations", browser: "ann").click("Sign out")
  }

  left.visit(address)
  if ending is not :cancel { sign_in_as_ann(left) }
  wait(2s)
  copy left
}
