import test_tabs { css }
import server/scenarios { anonymous }
import ../share/amounts { range }
import ./firm { Firm, new_firm, proposal }
import ./main { play }

// In January, Leeds has a covered figure and York has a flagged one.
fn firm_with_january() -> Firm {
  firm = new_firm()
  firm.file("2027-01", 25_000, 40, [firm.refit()])
  firm.accept(1)
  firm.file_york("2027-01", 19_000, -7.5, [
    proposal(firm.refunds, range(-9, 0), "2027-01", "2027-01"),
  ])
  firm
}

test "the board has each branch's figures for a month" with scenarios, test_tabs {
  play(() => {
    tab = firm_with_january().rae.open_tab("/")
    tab.click("Branches")
    expect tab.is_visible("Branches in February 2027")
    expect tab.texts(css("tbody td")) == ["Leeds", "Due", "", "", "", "York", "Due", "", "", ""]

    tab.click("Month before")
    expect tab.texts(css("tbody td"))
      == ["Leeds", "Filed", "0", "£25,000", "£40", "York", "Filed", "1", "£19,000", "−£7.50"]
    expect tab.texts(css(".is-covered")) == ["£25,000"]
    expect tab.texts(css(".is-in_review")) == ["−£7.50"]
    expect tab.texts(css(".stats dd")) == ["2 of 2", "2", "1", "1"]

    for (month, progress, count) in [
      ("2026-10", "Not open", "0 of 0"), ("2027-03", "Not due yet", "0 of 2"),
    ] {
      tab.visit("/branches?month={month}")
      expect tab.texts(css("tbody td"))[1] == progress and tab.is_visible(count)
    }
  })
}

test "a reviewer can download a month, and a manager can't see it at all" with scenarios {
  play(() => {
    firm = firm_with_january()
    expect firm.rae.get("/downloads/2027-01").body.lines()[1..] == [
      "Leeds,Wages,25000.00,18000.00,22000.00,Covered",
      "Leeds,Refunds,40.00,0.00,500.00,Normal",
      "York,Wages,19000.00,18000.00,22000.00,Normal",
      `"York","Refunds","-7.50","0.00","500.00","Flagged, in review"`,
    ]
    expect firm.ann.get("/downloads/2027-01").status() == 403
    expect anonymous().get("/downloads/2027-01").status() == 401
    expect firm.ann.send(Server.board.show(none)) fails e and e.kind is :forbidden
  })
}
