import test_tabs { css }
import server/scenarios { wait }
import ../share/amounts { range }
import ../share/months { month }
import ./account { signed_in }
import ./firm { new_firm, proposal }
import ./home
import ./lines
import ./main { play }
import ./review

test "a reviewer sees a surprise once, and not again until its explanation runs out"
    with scenarios, test_tabs {
  play(() => {
    firm = new_firm()
    firm.file("2026-11", 25_000, 0, [firm.refit()])
    tab = firm.rae.open_tab("/")
    expect tab.texts(css("article .badge")) == ["Fresh surprise"]
    tab.click("Accept Wages at Leeds")
    expect tab.has_text(css("dialog"), "£24,000 to £26,000, Nov 2026 to Jan 2027")
    tab.click("Accept explanation")
    expect tab.is_visible("Wages at Leeds is covered until January 2027.")

    firm.file("2026-12", 24_000, 0)
    wait(5s)
    expect tab.is_visible("Nothing is waiting for you.") and tab.count(css("main li")) == 0

    firm.file("2027-01", 26_000, 0)
    wait(5s)
    expect tab.texts(css(".run-out small")) == ["£24,000 to £26,000, Nov 2026 to Jan 2027"]

    firm.file("2027-02", 25_000, 0, [
      proposal(firm.wages, range(24_000, 25_500), "2027-02", "2027-03"),
    ])
    wait(5s)
    expect tab.texts(css("article .badge")) == ["Explanation ran out"]
    expect tab.texts(css(".facts dd")) == [
      "£25,000 in Feb 2027, £3,000 above normal No other branch has this figure yet",
      "£18,000 to £22,000",
      "£24,000 to £25,500",
      "Feb 2027 to Mar 2027 (2 months)",
      "£24,000 to £26,000, Nov 2026 to Jan 2027",
    ]
    expect tab.count(css(".run-out")) == 0
  })
}

test "one that has run out is dropped when the figure is normal, or it's renewed"
    with scenarios, test_tabs {
  is_renewed = each(false, true)
  play(() => {
    firm = new_firm()
    firm.file("2027-01", 25_000, 0, [firm.refit()])
    firm.accept(1)
    expect firm.rae.open_tab("/").is_visible("Just run out")
    if is_renewed {
      firm.explain(proposal(firm.wages, range(24_000, 26_000), "2027-02", "2027-03"), follows: 1)
    } else {
      firm.file("2027-02", 20_000, 0)
    }

    expect not firm.rae.open_tab("/").is_visible("Just run out")
  })
}

test "one that has run out isn't hidden by another that goes on beside it" with scenarios {
  // The other is about low wages, or else is the narrower one that the refit widened for a while.
  other = each(range(15_000, 17_000), range(24_000, 24_500))
  play(() => {
    firm = new_firm()
    firm.explain(proposal(firm.wages, other, "2026-11", "2027-06"))
    firm.file("2027-01", 25_000, 0, [firm.refit()])
    for number in 1..=2 { firm.accept(number) }

    expect firm.rae.send(Server.home.show()) is :review(queue)
      and queue.run_out.map(it => it.terms) == [firm.refit().terms]
    expect firm.ann.send(Server.home.show()) is :branch(branch)
      and branch.run_out.map(it => it.terms) == [firm.refit().terms]
  })
}

test "the queue is oldest first, says why each is there, and tallies last month"
    with scenarios, test_tabs {
  play(() => {
    firm = new_firm()
    firm.explain(proposal(firm.wages, range(24_000, 26_000), "2026-11", "2027-03"))
    firm.accept(1)
    firm.file("2027-02", 25_000, 600, [proposal(firm.refunds, range(0, 600), "2027-02", "2027-02")])
    firm.rae.send(Server.review.send_back(firm.leeds, 2, "Why?"))
    firm.file_york("2027-01", 20_000, 700, [
      proposal(firm.refunds, range(0, 700), "2027-01", "2027-01"),
    ])
    wait(1m)
    firm.file("2027-01", 27_000, 0, [
      proposal(firm.wages, range(24_000, 27_000), "2027-01", "2027-01"),
    ])
    wait(1m)
    firm.explain(proposal(firm.wages, range(24_000, 26_000), "2026-11", "2027-06"), follows: 1)
    firm.explain(proposal(firm.refunds, range(0, 900), "2027-08", "2027-08"))

    tab = firm.rae.open_tab("/")
    expect tab.texts(css("h3"))
      == ["Refunds at York", "Wages at Leeds", "Wages at Leeds", "Refunds at Leeds"]
    expect tab.texts(css("article .badge")) == [
      "Fresh surprise",
      "Beyond what was agreed",
      "Asks to widen or extend",
      "Explained in advance",
    ]
    expect tab.texts(css(".with-branches small")) == ["£600 in February 2027"]
    expect tab.texts(css(".stats dd")) == ["1 of 2", "0", "1", "1"]
  })
}

test "the queue says that its counts are for one month, when an older figure is flagged"
    with scenarios, test_tabs {
  play(() => {
    firm = new_firm()
    firm.file("2026-11", 25_000, 0, [firm.refit()])
    tab = firm.rae.open_tab("/")
    expect tab.texts(css("article .badge")) == ["Fresh surprise"]
    expect tab.texts(css(".one-month :is(h2, p)")) == [
      "February 2027 only",
      "These counts are for that one month. The lists below cover every month.",
    ]
    expect tab.texts(css(".one-month dd")) == ["0 of 2", "0", "0", "0"]
  })
}

test "an acceptance doesn't carry over to a revision that overtakes it" with scenarios, test_tabs {
  play(() => {
    firm = new_firm()
    firm.explain(firm.refit())
    tab = firm.rae.open_tab("/")
    tab.click("Accept Wages at Leeds")
    firm.explain(proposal(firm.wages, range(0, 99_000), "2026-11", "2027-01"), follows: 1)
    wait(5s)
    expect not tab.is_visible("Accept explanation") and tab.is_visible("£0 to £99,000")

    tab.click("Accept Wages at Leeds")
    tab.set_network(:late_request(5s))
    tab.click("Accept explanation")
    firm.explain(firm.refit(), follows: 2)
    wait(7s)
    expect tab.has_text(css("body"), "ann has already withdrawn that explanation.")
    expect firm.stages() == [:withdrawn, :withdrawn, :waiting]
  })
}

test "a closed branch's flag stays in the queue" with scenarios, test_tabs {
  play(() => {
    firm = new_firm()
    firm.file("2026-11", 21_000, 0)
    firm.set_normal_wages("2026-11", range(18_000, 20_000))
    firm.close(firm.leeds, month("2026-11"))
    expect firm.rae.open_tab("/").texts(css(".with-branches :is(h2, a, small)"))
      == ["With the branches", "Wages at Leeds", "£21,000 in November 2026"]
  })
}

test "head office is shown how to begin" with scenarios, test_tabs {
  play(() => {
    office = signed_in("admin")
    _ = office.send(Server.lines.add("Wages", :pounds, range(1, 2)))
    tab = office.open_tab("/")
    expect tab.count(css(".steps .badge")) == 1
    tab.click("Add your branches")
    expect tab.is_visible("There are no branches yet.")
  })
}
