// An explanation's own screen, and the form that sends one.
import test_tabs { css }
import server/scenarios { wait }
import ../share/amounts { Number, range }
import ../share/months { month }
import ./firm { new_firm, proposal }
import ./main { play }

test "an explanation is returned, revised and accepted" with scenarios, test_tabs {
  play(() => {
    firm = new_firm()
    firm.file("2026-11", 25_000, 0, [
      proposal(firm.wages, range(10_000, 40_000), "2026-11", "2027-10"),
    ])
    firm.file("2026-12", 17_500, 0)
    firm.file("2027-01", 20_000, 0)
    rae = firm.rae.open_tab("/branches/{firm.leeds}/explanations/1")
    expect rae.texts(css(".facts dd div"))
      == ["£25,000 in Nov 2026, £3,000 above normal", "£17,500 in Dec 2026, £500 below normal"]
    expect rae.texts(css(".facts dd"))[1..]
      == ["£18,000 to £22,000", "£10,000 to £40,000", "Nov 2026 to Oct 2027 (12 months)"]
    expect not rae.is_visible("Revise")
    rae.click("Return Wages at Leeds")
    rae.type("What should they change?", "That's too wide.")
    rae.click("Return explanation")
    expect firm.standings("2026-11") == [:needs_reason, :normal]

    ann = firm.ann.open_tab("/branches/{firm.leeds}/explanations/1")
    expect ann.is_visible("That's too wide.") and ann.is_visible("Returned by rae on Mar 1, 2027")
    ann.click("Revise")
    ann.type("Lowest", "24000")
    ann.type("Highest", "2600")
    ann.type("Last month", "January 2027")
    ann.click("Send for review")
    expect ann.is_visible("The lowest figure can't be above the highest.")
    ann.type("Highest", "26000")
    ann.click("Send for review")
    expect ann.is_visible("Waiting for review") and not ann.is_visible("Accept Wages at Leeds")

    wait(5s)
    rae.click("£24,000 to £26,000, Nov 2026 to Jan 2027")
    rae.click("Accept Wages at Leeds")
    rae.click("Accept explanation")
    expect firm.standings("2026-11") == [:covered, :normal]
    expect firm.standings("2026-12") == [:needs_reason, :normal]
  })
}

test "a manager explains a figure in advance, and then withdraws that" with scenarios, test_tabs {
  play(() => {
    firm = new_firm()
    tab = firm.ann.open_tab("/branches/{firm.leeds}/lines/{firm.refunds}")
    tab.click("Explain a figure")
    tab.type("Reason", "A recall")
    tab.type("Lowest", "500")
    tab.type("Highest", "900")
    tab.type("First month", "May 2027")
    expect tab.attribute(css(".cover"), "data-tip") == "£500 to £900, May 2027 only"
    tab.click("Send for review")
    expect tab.texts(css(".facts dd")) == ["£0 to £500", "£500 to £900", "May 2027 only (1 month)"]
    tab.click("Withdraw")
    tab.click("Withdraw it")
    expect firm.stages() == [:withdrawn]
  })
}

test "a reviewer is shown the range that flagged the figure" with scenarios, test_tabs {
  play(() => {
    firm = new_firm()
    firm.set_normal_refunds("2027-01", range(0, 300))
    firm.file("2027-01", 20_000, 400, [proposal(firm.refunds, range(0, 600), "2026-11", "2027-02")])
    expect firm.rae.open_tab("/").has_text(css(".facts"), "£0 to £300")
  })
}

// From this many months after October, refunds are normally up to this many hundreds.
data NewRange { after: MonthsAfter, hundreds: Hundreds }
type MonthsAfter = Int where 0 <= it <= 5
type Hundreds = Int where 3 <= it <= 5
type NewRanges = List<NewRange> where 1 <= it.size <= 4

test "a case gives the normal range for each of its months" (changes: NewRanges)
    with scenarios, test_tabs {
  set_time_limit(5m)
  play(() => {
    firm = new_firm()
    var highs = List.filled(6, 500)
    for change in changes {
      (start, high) = (plus(month("2026-10"), change.after), change.hundreds * 100)
      firm.set_normal_refunds("{start}", range(0, Number(high)))
      highs[change.after..].fill(high)
    }

    var expected: List<Text> = ["£0 to £{highs[1]}"]
    for (at, name) in [(2, "Dec 2026"), (3, "Jan 2027"), (4, "Feb 2027")] {
      if highs[at] != highs[at - 1] { expected.push("£0 to £{highs[at]} from {name}") }
    }

    firm.explain(proposal(firm.refunds, range(0, 600), "2026-11", "2027-02"))
    expect firm.rae.open_tab("/").texts(css(".facts dd"))[0] == expected.join(", then ")
  })
}
