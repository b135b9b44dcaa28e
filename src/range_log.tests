import test_tabs { css }
import server/scenarios { anonymous, power_loss, start }
import ../share/amounts { Number, range }
import ../share/own_ranges { Setting }
import ./firm { new_firm, proposal, set_ranges }
import ./main { play }

test "a reviewer reads every change of range, newest first" with scenarios, test_tabs {
  play(() => {
    firm = new_firm()
    tab = firm.rae.open_tab("/")
    tab.click("Range changes")
    expect tab.is_visible("No changes have been recorded yet.")

    firm.file("2026-11", 30_000, 0, [
      proposal(firm.wages, range(30_000, 30_000), "2026-11", "2026-11"),
    ])
    firm.file("2026-12", 20_000, 0)
    firm.file("2027-01", 20_000, 0)
    firm.set_own_wages("2026-11", none, range(27_000, 33_000))
    firm.set_normal_refunds("2027-02", range(0, 600))
    set_ranges(firm.office, firm.leeds, "2026-12", "2027-01", [
      Setting { line_id: firm.wages, range: none },
      Setting { line_id: firm.refunds, range: range(0, 50.5) },
    ])

    power_loss()
    start([])
    tab.reload()
    expect tab.texts(css("tbody li")) == [
      "Wages: back on the firm's range",
      "Refunds: £0 to £50.50",
      "Refunds: £0 to £600",
      "Wages: £27,000 to £33,000",
    ]

    rows = tab.texts(css("tbody td")).chunks(6).map(it => [it[1], it[2], it[4], it[5]].join(" | "))
    expect rows == [
      "Leeds | Dec 2026 to Jan 2027 | 0 | 2",
      "The whole firm | From Feb 2027 | 0 | 0",
      "Leeds | From Nov 2026 | 2 | 1",
    ]
    expect tab.texts(css(".changer")).all(it => it.contains("Head office") and it.contains("2027"))
  })
}

test "the record comes a page at a time, and no manager may read it" with scenarios, test_tabs {
  play(() => {
    firm = new_firm()
    for high in 1..=26 { firm.set_own_wages("2026-11", none, range(0, Number(high))) }
    tab = firm.office.open_tab("/range-changes")
    expect tab.count(css("tbody li")) == 25 and tab.texts(css("tbody li"))[0] == "Wages: £0 to £26"
    tab.click("Next page")
    expect tab.texts(css("tbody li")) == ["Wages: £0 to £1"]

    for (caller, status) in [(firm.ann, 403), (firm.bo, 403), (anonymous(), 401)] {
      expect caller.post_call(Server.range_log.list(Query {})).status() == status
    }

    expect not firm.ann.open_tab("/").is_visible("Range changes")
  })
}
