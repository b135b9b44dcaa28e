// A return or an explanation that hasn't been sent comes back whole, until it's given up.
import test_tabs { BrowserTab }
import server/scenarios { wait }
import ./account { signed_in }
import ./firm { Firm, first_page, new_firm }
import ./main { play }
import ./returns
import ../share/months { month }

with scenarios, test_tabs

const last_month = "Last month that it applies"

test "an unsent return is whole after its tab is closed, or in a second tab" {
  way = each("closed elsewhere", "closed for 25 hours", "left open")
  play(() => {
    firm = new_firm()
    first = begin_november(firm)
    if way == "closed elsewhere" { first.click("Explanations") }
    if way != "left open" { first.close() }
    wait(if way == "closed for 25 hours" { 25h } else { 1m })

    tab = firm.ann.open_tab(november(firm))
    if way == "left open" { tab.click("Continue here") }
    expect_whole(firm, tab)
  })
}

test "an unsent correction is whole when it's opened again" {
  play(() => {
    firm = new_firm()
    firm.file("2026-11", 20_000, 0)
    tab = begin_november(firm)
    tab.click("My branch")
    tab.click("November 2026")
    tab.click("Correct a figure")
    expect_whole(firm, tab)
  })
}

test "discarding a return discards its reasons" {
  play(() => {
    firm = new_firm()
    tab = begin_november(firm)
    tab.click("My branch")
    tab.click("File November 2026")
    wait(2s)
    tab.click("Discard")
    fill(tab, [("Wages", "23000")])
    expect reason_in(tab) == ["", "", "", "2026-11"]
  })
}

test "discarded terms give way to the suggested ones" {
  play(() => {
    firm = new_firm()
    firm.explain(firm.refit())
    firm.accept(1)
    tab = firm.ann.open_tab("/branches/{firm.leeds}/returns/2026-12/file")
    fill(tab, [("Wages", "27000")])
    fill_reason(tab, "Anything goes", "1000", "90000", "June 2027")
    tab.click("My branch")
    tab.click("File December 2026")
    wait(2s)
    tab.click("Discard")
    fill(tab, [("Wages", "27000")])
    expect reason_in(tab) == ["", "24,000", "27,000", "2027-01"]
  })
}

pub fn november(firm: Firm) -> Text { "/branches/{firm.leeds}/returns/2026-11/file" }

// Ann fills in November's return, with a reason for its wages, and doesn't file it.
pub fn begin_november(firm: Firm) -> BrowserTab {
  tab = firm.ann.open_tab(november(firm))
  fill(tab, [("Wages", "25000"), ("Refunds", "0")])
  fill_reason(tab, "Refit of the shop", "24000", "26000", "January 2027")
  tab
}

fn fill_reason(tab: BrowserTab, reason: Str, low: Str, high: Str, last: Str) {
  fill(tab, [("Reason", reason), ("Lowest", low), ("Highest", high), (last_month, last)])
}

pub fn fill(tab: BrowserTab, entries: [(Str, Str)]) {
  for (label, text) in entries {
    tab.type(label, text)
    wait(1s)
  }
}

fn reason_in(tab: BrowserTab) -> List<Text> {
  ["Reason", "Lowest", "Highest", last_month].map(label => tab.value(label))
}

// All that `begin_november` typed is in its field, and filing sends just that.
fn expect_whole(firm: Firm, tab: BrowserTab) {
  wait(1s)
  expect (tab.value("Wages"), tab.value("Refunds")) == ("25000", "0")
  expect reason_in(tab) == ["Refit of the shop", "24000", "26000", "2027-01"]
  tab.click(test_tabs.css("form .primary"))

  ann = signed_in("ann")
  filed = ann.send(Server.returns.show(firm.leeds, month("2026-11"))).readings
  expect filed.map(it => it.figure.amount) == [25_000, 0]
  expect first_page(ann).map(it => (it.reason.text, it.terms))
    == [("Refit of the shop", firm.refit().terms)]
}
