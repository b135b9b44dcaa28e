// A return or an explanation that hasn't been sent comes back whole, until it's given up.
import test_tabs { BrowserTab, css, open_tab }
import server/scenarios { move_clock, wait }
import ../share/amounts { range }
import ./account { sign_in_by_form, signed_in }
import ./firm { Firm, new_firm, proposal }
import ./forms {
  Absence, begin_november, come_back, expect_refit_was_sent, expect_whole, explaining, fill,
  fill_reason, november, reason_in, shows_typing, sign_in_as_ann,
}
import ./main { play }
import ./people { invited }

with scenarios, test_tabs

test "an unsent return is whole after its tab is closed, or in a second tab" {
  way = each("closed elsewhere", "closed for 25 hours", "left open")
  play(() => {
    firm = new_firm()
    first = begin_november(firm)
    if way == "closed elsewhere" { first.click("Explanations") }
    if way != "left open" { first.close() }
    wait(if way == "closed for 25 hours" { 25h } else { 1m })

    tab = firm.ann.open_tab(november(firm))
    if way == "left open" { tab.click("Continue here") }
    expect_whole(firm, tab)
  })
}

test "an unsent correction is whole when it's opened again" {
  play(() => {
    firm = new_firm()
    firm.file("2026-11", 20_000, 0)
    tab = begin_november(firm)
    tab.click("My branch")
    tab.click("November 2026")
    tab.click("Correct a figure")
    expect_whole(firm, tab)
  })
}

test "a correction that only gives a reason is kept until it's sent, and no longer" {
  play(() => {
    firm = new_firm()
    firm.file("2026-11", 21_000, 0)
    firm.set_normal_wages("2026-11", range(18_000, 20_000))
    first = firm.ann.open_tab(november(firm))
    fill_reason(first, "Overtime", "20000", "21000", "January 2027")
    tab = come_back(firm, first, :closed_elsewhere)
    expect reason_in(tab) == ["Overtime", "20000", "21000", "2027-01"]

    tab.click("Correct return")
    expect firm.standings("2026-11") == [:in_review, :normal]
    expect tab.texts(css(".history div")) == ["ann filed it."]
    tab.click("Correct a figure")
    fill(tab, [("Wages", "25000")])
    expect reason_in(tab) == ["", "", "", "2026-11"]
  })
}

test "discarding a return discards its reasons" {
  play(() => {
    firm = new_firm()
    tab = begin_november(firm)
    tab.click("My branch")
    tab.click("File November 2026")
    wait(2s)
    tab.click("Discard")
    fill(tab, [("Wages", "23000")])
    expect reason_in(tab) == ["", "", "", "2026-11"]
  })
}

test "discarded terms give way to the suggested ones" {
  play(() => {
    firm = new_firm()
    firm.explain(firm.refit())
    firm.accept(1)
    tab = firm.ann.open_tab("/branches/{firm.leeds}/returns/2026-12/file")
    fill(tab, [("Wages", "27000")])
    fill_reason(tab, "Anything goes", "1000", "90000", "June 2027")
    tab.click("My branch")
    tab.click("File December 2026")
    wait(2s)
    tab.click("Discard")
    fill(tab, [("Wages", "27000")])
    expect reason_in(tab) == ["", "24,000", "27,000", "2027-01"]
  })
}

test "unsent work outlasts a sign-in that runs out, and is shown to nobody else" {
  set_time_limit(5m)
  is_cy_first = each(false, true)
  play(() => {
    firm = new_firm()
    _ = invited("cy", :manager, firm.leeds)
    move_clock(24h * 29 + 23h)
    first = begin_november(firm)
    begin_explaining_refunds(firm, first)
    first.close()
    wait(2h)

    tab = open_tab(november(firm), browser: "ann")
    expect tab.is_visible("Sign in") and not shows_typing(tab)
    if is_cy_first {
      sign_in_by_form(tab, "cy", "a-password")
      expect_both_forms_empty(firm, tab)
      tab.click("Sign out")
      tab.visit(november(firm))
    }

    sign_in_by_form(tab, "ann", "a-password")
    expect shows_typing(tab)
    expect_whole(firm, tab)
    tab.visit(explaining(firm, firm.refunds))
    expect tab.value("Reason") == "A recall"
  })
}

test "signing out on another screen erases every form" {
  play(() => {
    firm = new_firm()
    tab = begin_november(firm)
    begin_explaining_refunds(firm, tab)
    tab.click("Explanations")
    tab.click("Sign out")
    sign_in_by_form(tab, "ann", "a-password")
    expect_both_forms_empty(firm, tab)
  })
}

test "signing out erases a return that's still being sent" {
  set_time_limit(5m)
  fate = each("never arrives", "tab is closed", "is refused")
  play(() => {
    firm = new_firm()
    first = begin_november(firm)
    fill(first, [("Highest", "24500")])  // The server won't take that for wages of £25,000.
    first.set_network(if fate == "is refused" { :late_request(5s) } else { :offline })
    first.click("File return")
    first.click("Sign out")
    wait(if fate == "tab is closed" { 1s } else { 1m })
    first.close()

    tab = test_tabs.open_blank_tab(browser: "ann")
    tab.set_network(:ok)
    tab.visit("/explanations")
    sign_in_as_ann(tab)
    expect_both_forms_empty(firm, tab)
  })
}

fn begin_explaining_refunds(firm: Firm, tab: BrowserTab) {
  tab.visit(explaining(firm, firm.refunds))
  fill(tab, [("Reason", "A recall")])
}

fn expect_both_forms_empty(firm: Firm, tab: BrowserTab) {
  tab.visit(explaining(firm, firm.refunds))
  wait(2s)
  expect tab.value("Reason") == "" and not shows_typing(tab)
  tab.visit(november(firm))
  wait(2s)
  expect (tab.value("Wages"), tab.value("Refunds")) == ("", "")
  fill(tab, [("Wages", "25000")])
  expect reason_in(tab) == ["", "", "", "2026-11"] and not shows_typing(tab)
}

// ## Every form, and every way of leaving it

type Form = first_return | correction | explanation | revision

type Ending = discard | cancel | sign_out | sign_out_offline | sign_out_in_another_tab

test "all that's typed comes back, however the form is left" {
  set_time_limit(10m)
  form = each(Form.all)
  play(() => {
    firm = new_firm()
    var tab = begin(firm, form)
    typed = fields(tab)
    for absence in Absence.all {
      tab = come_back(firm, tab, absence)
      expect fields(tab) == typed
    }

    expect_as_new(give_up(firm, tab, :discard), form)
  })
}

test "nothing that's typed comes back, however the form is given up" {
  set_time_limit(5m)
  (form, ending) = (each(Form.all), each(Ending.all))
  is_reopened = if ending is :cancel | :sign_out { each(true, false) } else { true }
  play(() => {
    firm = new_firm()
    var tab = begin(firm, form)
    if is_reopened { tab = come_back(firm, tab, :closed_elsewhere) }
    tab = give_up(firm, tab, ending)
    if form is :first_return { expect tab.value("Wages") == "" }
    if form is :explanation { expect tab.value("Lowest") == "" }
    expect_as_new(tab, form)
  })
}

// Ann types in every field that shows, so one that's added to a form has to be added here.
fn begin(firm: Firm, form: Form) -> BrowserTab {
  tab = firm.ann.open_tab(prepare(firm, form))
  untouched = fields_once_begun(tab, form)
  if form is :first_return | :correction {
    fill(tab, [("Refunds", "5")])
    fill_reason(tab, "Refit of the shop", "£24,000", "26k", "January 2027")
  } else {
    fill(tab, [("Reason", "Refit of the shop"), ("Lowest", "£24,000"), ("Highest", "26k")])
    fill(tab, [("First month", "November 2026"), ("Last month", "January 2027")])
  }

  expect fields(tab).all(it => it.starts_with("Wages:") or not untouched.has(it))
  tab
}

// The form is just as it is on a device where Ann has never typed in it.
fn expect_as_new(tab: BrowserTab, form: Form) {
  other_device = signed_in("ann").open_tab(tab.address(), browser: "phone")
  expect fields(tab) == fields(other_device)
  expect fields_once_begun(tab, form) == fields_once_begun(other_device, form)
  expect not shows_typing(tab)
}

// Gives the form's address.
fn prepare(firm: Firm, form: Form) -> Text {
  if form is :correction { firm.file("2026-11", 20_000, 0) }
  if form is :revision {
    firm.explain(proposal(firm.wages, range(1, 2), "2026-12", "2026-12"))
  }

  match form {
    :first_return | :correction => november(firm)
    :explanation => explaining(firm, firm.wages)
    :revision => "{explaining(firm, firm.wages)}?follows=1"
  }
}

// Gives each field that shows, as in `Wages: "25000"`.
fn fields(tab: BrowserTab) -> List<Text> {
  tab.screen().split('<').list()[1..].map(rest => Text(rest.cut('>').0))
}

// A return only shows the fields for a reason once it has an odd figure.
fn fields_once_begun(tab: BrowserTab, form: Form) -> List<Text> {
  if form is :first_return | :correction { fill(tab, [("Wages", "25000")]) }
  fields(tab)
}

// Gives the tab in which Ann then has the form open again.
fn give_up(firm: Firm, left: BrowserTab, ending: Ending) -> BrowserTab {
  address = left.address()
  match ending {
    :discard => {
      tab = come_back(firm, left, :link_and_back)
      tab.click("Discard")
      return tab
    }
    :cancel => left.click("Cancel")
    :sign_out => left.click("Sign out")
    :sign_out_offline => {
      left.set_network(:offline)
      left.click("Sign out")
      wait(1m)
      left.set_network(:ok)
    }
    :sign_out_in_another_tab => open_tab("/explanations", browser: "ann").click("Sign out")
  }

  left.visit(address)
  if ending is not :cancel { sign_in_as_ann(left) }
  wait(2s)
  copy left
}

// ## Interruptions while it's being typed

type Interruption = pause | reload | link_and_back | blank_figure | normal_figure
type Interruptions = List<Interruption> where it.size == 5

const refit: List<(Text, Text)> = [
  ("Reason", "Refit of the shop"), ("Lowest", "24000"), ("Highest", "26000"),
]

test "a return is filed as it was typed, however that's interrupted" (
  interruptions: Interruptions,
) {
  set_time_limit(5m)
  play(() => {
    firm = new_firm()
    tab = firm.ann.open_tab(november(firm))
    fill(tab, [("Wages", "25000")])
    entries = refit + [("Last month that it applies", "January 2027"), ("Refunds", "0")]
    for i, (label, text) in entries {
      fill(tab, [(label, text)])
      match interruptions[i] {
        :pause => {}
        :reload => _ = come_back(firm, tab, :reload)
        :link_and_back => _ = come_back(firm, tab, :link_and_back)
        :blank_figure => fill(tab, [("Wages", ""), ("Wages", "25000")])
        :normal_figure => fill(tab, [("Wages", "20000"), ("Wages", "25000")])
      }

      wait(2s)
    }

    tab.click("File return")
    expect_refit_was_sent(firm)
    expect firm.standings("2026-11") == [:in_review, :normal]
  })
}

test "an explanation is sent as it was typed, however that's interrupted" {
  absence: Absence = each(:reload, :link_and_back)
  after = each(0..5)
  play(() => {
    firm = new_firm()
    var tab = firm.ann.open_tab(explaining(firm, firm.wages))
    entries = refit + [("First month", "November 2026"), ("Last month", "January 2027")]
    for i, (label, text) in entries {
      fill(tab, [(label, text)])
      if i == after { tab = come_back(firm, tab, absence) }
    }

    tab.click("Send for review")
    expect_refit_was_sent(firm)
  })
}

test "each odd figure gets its own reason, which outlasts retyping the figure" {
  play(() => {
    firm = new_firm()
    tab = firm.ann.open_tab(november(firm))
    for (line, figure, reason) in [("Refunds", "700", "Recall"), ("Wages", "25000", "Refit")] {
      group = "[aria-label='Explain {line}']"
      fill(tab, [(line, "99999")])
      tab.type(css("{group} textarea"), reason)
      fill(tab, [(line, ""), (line, figure)])
      for end in ["low", "high"] { tab.type(css("{group} [name$={end}] label input"), figure) }
    }

    tab.click("File return")
    expect tab.texts(css(".excerpt")) == ["Refit", "Recall"]
  })
}

test "an explanation's range and last month outlast retyping its figure" {
  play(() => {
    firm = new_firm()
    tab = firm.ann.open_tab(november(firm))
    fill(tab, [("Refunds", "0"), ("Wages", "2500")])
    fill_reason(tab, "Refit of the shop", "24000", "26000", "January 2027")
    fill(tab, [("Wages", ""), ("Wages", "25000")])
    tab.click("File return")
    expect_refit_was_sent(firm)
  })
}
