// The return's two screens.
import test_tabs { css }
import server/scenarios { wait }
import ../share/amounts { range }
import ./account { sign_in_by_form }
import ./firm { first_page, new_firm, proposal }
import ./forms { fill, november }
import ./main { play }
import ./returns
import ../share/months { month }

test "a manager is asked about an odd figure, and files it once though the reply is lost"
    with scenarios, test_tabs {
  play(() => {
    firm = new_firm()
    tab = firm.ann.open_tab(november(firm))
    tab.type("Wages", "25,000")
    tab.type("Refunds", "499.5")
    wait(1s)
    expect tab.texts(css(".sheet .badge")) == ["Flagged, needs a reason", "Normal"]
    tab.type("Reason", "Refit")
    tab.type("Lowest", "24000")
    tab.type("Highest", "24500")
    tab.type("Last month that it applies", "January 2027")
    tab.click("File return")
    expect tab.has_text(css("form"), "have to include Wages of £25,000 in November 2026.")

    tab.type("Highest", "26000")
    tab.set_network(:lost_reply(1))
    tab.click("File return")
    wait(20s)
    expect tab.texts(css("tbody td")) == [
      "Wages", "£25,000", "£18,000 to £22,000", "Flagged, in review", "Refit",
      "Refunds", "£499.50", "£0 to £500", "Normal", "",
    ]
    expect tab.is_visible("Leeds · 1 flagged · 0 covered")
    expect first_page(firm.ann).map(it => it.terms) == [firm.refit().terms]

    firm.accept(1)
    wait(5s)
    expect tab.is_visible("Leeds · 0 flagged · 1 covered")
  })
}

test "the form lets a covered figure through, and says why another isn't covered"
    with scenarios, test_tabs {
  play(() => {
    firm = new_firm()
    firm.file("2026-12", 24_500, 0, [firm.refit()])
    firm.accept(1)
    tab = firm.ann.open_tab("/branches/{firm.leeds}/returns/2027-01/file")
    expect tab.texts(css(".sheet small")) == [
      "Normal: £18,000 to £22,000 · Month before: £24,500",
      "Agreed: £24,000 to £26,000, Nov 2026 to Jan 2027",
      "Normal: £0 to £500 · Month before: £0",
    ]
    tab.type("Wages", "27000")
    wait(1s)
    expect tab.has_text(css("form"), "outside the £24,000 to £26,000 that was agreed")
    expect (tab.value("Lowest"), tab.value("Highest")) == ("24,000", "27,000")

    tab.type("Wages", "26000")
    tab.type("Refunds", "0")
    wait(1s)
    expect tab.texts(css(".sheet .badge")) == ["Covered", "Normal"]
    tab.click("File return")
    expect firm.standings("2027-01") == [:covered, :normal]

    tab.visit("/branches/{firm.leeds}/returns/2027-02/file")
    tab.type("Wages", "26000")
    wait(1s)
    expect tab.has_text(css("form"), "Your explanation ran out in January 2027")
    expect tab.count(css(".agreed")) == 0
  })
}

test "a figure is compared with the explanation that used to cover it, and not with another"
    with scenarios, test_tabs {
  play(() => {
    firm = new_firm()
    firm.explain(firm.refit())
    firm.explain(proposal(firm.wages, range(15_000, 17_000), "2026-11", "2027-06", "A vacancy"))
    for number in 1..=2 { firm.accept(number) }

    tab = firm.ann.open_tab("/branches/{firm.leeds}/returns/2027-02/file")
    tab.type("Wages", "25000")
    tab.type("Refunds", "0")
    wait(1s)
    expect tab.has_text(css("form"), "Your explanation ran out in January 2027")
    expect (tab.value("Lowest"), tab.value("Highest")) == ("24,000", "26,000")
    tab.type("Reason", "The refit is late")
    tab.click("File return")

    raes = firm.rae.open_tab("/")
    expect raes.texts(css("article .badge")) == ["Explanation ran out"]
    expect raes.texts(css(".facts a")) == ["£24,000 to £26,000, Nov 2026 to Jan 2027"]
  })
}

test "Enter files a figure that has only just been put back to normal" with scenarios, test_tabs {
  play(() => {
    firm = new_firm()
    tab = firm.ann.open_tab(november(firm))
    tab.type("Refunds", "0")
    tab.type("Wages", "2000")
    wait(1s)
    tab.type("Wages", "20000")
    tab.press("enter")
    expect firm.standings("2026-11") == [:normal, :normal]
  })
}

test "a form stops asking for a reason that's accepted while it's open" with scenarios, test_tabs {
  play(() => {
    firm = new_firm()
    tab = firm.ann.open_tab(november(firm))
    tab.type("Refunds", "700")
    wait(1s)
    expect tab.is_visible("Reason")
    firm.explain(proposal(firm.refunds, range(500, 900), "2026-11", "2026-11"))
    firm.accept(1)
    wait(5s)
    expect not tab.is_visible("Reason") and tab.is_visible("Covered")
  })
}

test "a reviewer sees what a correction changed, but can't make one" with scenarios, test_tabs {
  play(() => {
    firm = new_firm()
    firm.file("2026-11", 25_000, 10, [firm.refit()])
    tab = firm.ann.open_tab("/branches/{firm.leeds}/returns/2026-11")
    tab.click("Correct a figure")
    tab.type("Wages", "20500")
    tab.click("Correct return")

    raes = firm.rae.open_tab("/branches/{firm.leeds}/returns/2026-11")
    expect raes.texts(css(".history div"))
      == ["ann filed it.", "ann corrected Wages from £25,000 to £20,500."]
    expect not raes.is_visible("Correct a figure")
    bos = firm.bo.open_tab("/branches/{firm.leeds}/returns/2026-11")
    expect bos.is_visible("That branch isn't one that you can see.")
  })
}

test "an amount may be typed with its line's own sign, and no other" with scenarios, test_tabs {
  is_reloaded = each(false, true)
  play(() => {
    firm = new_firm()
    tab = firm.ann.open_tab(november(firm))
    tab.type("Wages", "£20,000.50")
    tab.type("Refunds", "€700")
    wait(1s)
    expect tab.texts(css(".sheet .badge")) == ["Normal"]
    fill(tab, [
      ("Refunds", "£700"), ("Reason", "A recall"), ("Lowest", "-£5"), ("Highest", "£1,000"),
    ])
    if is_reloaded { tab.reload() }
    wait(2s)
    expect tab.texts(css(".sheet .badge")) == ["Normal", "Flagged, needs a reason"]
    expect tab.value("Refunds") == "£700"
    tab.click("File return")
    filed = firm.ann.send(Server.returns.show(firm.leeds, month("2026-11"))).readings
    expect filed.map(it => it.figure.amount) == [20_000.5, 700]
    expect first_page(firm.ann).map(it => it.terms.range) == [range(-5, 1_000)]
  })
}

test "a filed amount is filled in as people write it, and isn't taken for an edit"
    with scenarios, test_tabs {
  play(() => {
    firm = new_firm()
    firm.file("2026-11", 20_000, 0.5)
    tab = firm.ann.open_tab(november(firm))
    wait(2s)
    expect (tab.value("Wages"), tab.value("Refunds")) == ("20,000", "0.50")
    untouched = tab.screen()
    tab.reload()
    wait(2s)
    expect tab.screen() == untouched

    // A colleague's correction comes in beside this one.
    tab.type("Refunds", "100.00")
    firm.file("2026-11", 21_000, 0.5)
    wait(5s)
    expect (tab.value("Wages"), tab.value("Refunds")) == ("21,000", "100.00")
    for _ in 0..2 { tab.click("Correct return") }
    filed = firm.ann.send(Server.returns.show(firm.leeds, month("2026-11"))).readings
    expect filed.map(it => it.figure.amount) == [21_000, 100]
  })
}

test "a browser whose language has a decimal comma can use that, and what's filled in"
    with scenarios, test_tabs {
  play(() => {
    firm = new_firm()
    firm.explain(firm.refit())
    firm.accept(1)
    tab = test_tabs.open_blank_tab()
    tab.set_language("de")
    tab.visit(november(firm))
    sign_in_by_form(tab, "ann", "a-password")
    tab.type("Wages", "27000,5")
    tab.type("Refunds", "0")
    wait(1s)
    expect (tab.value("Lowest"), tab.value("Highest")) == ("24,000", "27,000.50")
    tab.type("Reason", "Overtime")
    tab.click("File return")
    expect first_page(firm.ann)[0].terms.range == range(24_000, 27_000.5)
  })
}

test "text that isn't an amount stops the form" with scenarios, test_tabs {
  play(() => {
    firm = new_firm()
    tab = firm.ann.open_tab(november(firm))
    tab.type("Wages", "20.000")
    tab.type("Refunds", "700")
    wait(1s)
    for (label, text) in [("Reason", "A recall"), ("Lowest", "$5")] { tab.type(label, text) }

    tab.click("File return")
    not_plain = "Enter a plain number such as 1.50, with at most 2 decimal places."
    expect tab.texts(css(".field-error")) == [not_plain, not_plain, "This is required."]
    tab.type("Wages", "20000")
    tab.click("File return")
    expect tab.is_focused("Lowest")
    expect firm.standings("2026-11") fails e and e.kind is :not_found
  })
}

test "a manager is asked before their figure replaces a colleague's" with scenarios, test_tabs {
  play(() => {
    firm = new_firm()
    firm.file("2026-11", 20_000, 0)
    tab = firm.ann.open_tab(november(firm))
    tab.type("Wages", "£19,000")
    firm.file("2026-11", 21_000, 0)
    wait(5s)
    tab.click("Correct return")
    expect tab.value("Wages") == "£19,000" and tab.is_visible("Keep mine")
    tab.click("Use theirs")
    expect tab.value("Wages") == "21,000"
    filed = firm.ann.send(Server.returns.show(firm.leeds, month("2026-11"))).readings
    expect filed[0].figure.amount == 21_000
  })
}
