import calls
import test_tabs { css }
import server/scenarios { move_clock }
import ../share/amounts { range }
import ../share/months { month }
import ./account { signed_in }
import ./branches { Branch }
import ./firm { new_firm, proposal }
import ./main { play }
import ./people { invited }
import ./review

test "a manager's first screen lists what's owed, and leads to each task"
    with scenarios, test_tabs {
  play(() => {
    firm = new_firm()
    firm.file("2027-01", 25_000, 40, [firm.refit()])
    firm.accept(1)
    firm.file("2026-11", 20_000, 700, [proposal(firm.refunds, range(0, 700), "2026-11", "2026-11")])
    firm.rae.send(Server.review.send_back(firm.leeds, 2, "Why?"))

    tab = firm.ann.open_tab("/")
    expect tab.texts(css(".to-do strong")) == [
      "Refunds of £700 in November 2026 needs a reason",
      "The December 2026 return is due",
      "The February 2027 return is due",
      "The explanation for Wages ran out in January 2027",
    ]
    expect tab.is_visible("rae returned the last one: “Why?”")
    expect tab.texts(css(".tiles p")) == ["£25,000 in Jan 2027", "£40 in Jan 2027"]
    expect tab.texts(css(".return-links li > *"))
      == ["January 2027", "1 covered", "November 2026", "1 flagged"]

    raes = firm.rae.open_tab("/branches/{firm.leeds}")
    expect raes.count(css(".to-do li")) == 4 and raes.count(css(".to-do a")) == 0

    tab.click("Extend")
    tab.type("Last month", "April 2027")
    tab.click("Send for review")
    firm.file("2027-02", 25_000, 0)
    expect firm.standings("2027-02") == [:in_review, :normal]
  })
}

test "a manager explains a figure that a new range has flagged" with scenarios, test_tabs {
  play(() => {
    firm = new_firm()
    firm.file("2026-12", 21_000, 0)
    firm.set_normal_wages("2026-12", range(0, 20_000))
    tab = firm.ann.open_tab("/")
    expect tab.is_visible("The normal range is £0 to £20,000.")
    tab.click("Explain")
    tab.type("Reason", "Christmas cover")
    tab.type("Lowest", "21000")
    tab.type("Highest", "21000")
    tab.click("Send for review")
    expect firm.standings("2026-12") == [:in_review, :normal]
  })
}

test "a return falls due when its month ends, until the branch closes" with scenarios {
  play(() => {
    firm = new_firm()
    open = Branch { name: "Leeds", first_month: month("2026-11") }
    closing = Branch { name: "Leeds", first_month: month("2027-02"), last_month: month("2027-04") }
    _ = firm.office.send(Server.branches.update(firm.leeds, calls.Edit.of(open, closing)))
    expect firm.ann.send(Server.overview.show(firm.leeds)).due == [month("2027-02")]
    move_clock(24h * 365)
    expect signed_in("ann").send(Server.overview.show(firm.leeds)).due
      == [month("2027-02"), month("2027-03"), month("2027-04")]
  })
}

test "a manager with no branch is told so" with scenarios, test_tabs {
  play(() => {
    expect invited("cy").0.open_tab("/").has_text(css("main"), "hasn't given you a branch yet")
  })
}
