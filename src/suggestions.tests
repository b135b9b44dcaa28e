import test_tabs { css }
import server/scenarios
import ../share/amounts { range }
import ../share/months { month }
import ./firm { Firm, new_firm, proposal }
import ./lines
import ./main { play }

expect suggest([-40, -90, -50], 10) == range(-55, -45)
expect suggest([0, 0, 0], 100) == range(0, 0)
expect suggest([0.02, 0.01, 0.01, 0.02], 1) == range(0.01, 0.02)
expect suggest([-0.02, -0.01, -0.01, -0.02], 1) == range(-0.02, -0.01)
expect suggest([], 10) is none and suggest([1, 2], 10) is none
expect suggest([500_000_000_000; 3], 100) == range(0, 1_000_000_000_000)
expect suggest(List.filled(4, each(500_000_000_000.01, -1_000_000_000_000)), 100) is none

test "only the latest six figures count" (older: List<Amount>) {
  latest: List<Amount> = [60, 10, 50, 20, 40, 30]
  expect suggest(older + latest, 20) == range(28, 42)
}

// Leeds files from April to November. Its refunds are all £100, and its wages all have a reason.
fn firm_with_history() -> Firm {
  firm = new_firm("2026-04")
  firm.explain(proposal(firm.wages, range(0, 50_000), "2026-04", "2026-11"))
  wages: List<Amount> = [10_000, 29_000, 30_000, 42_000, 30_500.01, 31_000, 28_000, 50_000]
  firm.file("2026-08", 20_000, 100)  // This is filed out of order, and then corrected.
  for i, amount in wages { firm.file("{months.plus(month("2026-04"), i)}", amount, 100) }
  firm
}

test "a suggestion fills in the form, to be edited, and saves nothing" with scenarios, test_tabs {
  play(() => {
    firm = firm_with_history()
    _ = firm.office.send(Server.lines.add("Tips", :pounds, range(0, 1)))
    tab = firm.office.open_tab("/set-up/branches/{firm.leeds}/ranges")
    tab.type("First month", "November 2026")
    tab.click("Suggest from history")
    ends = ["Lowest for Wages", "Highest for Wages", "Lowest for Refunds", "Highest for Refunds"]
    expect ends.map(label => tab.value(label)) == ["27,225", "33,275.01", "90", "110"]
    expect tab.has_text(css(".suggested"), "There's no suggestion for Tips.")
    expect firm.changes_recorded() == 0 and firm.standings("2026-10") == [:in_review, :normal]

    // June has only two figures before it, so what was suggested goes, unless it's been edited.
    tab.type("Highest for Refunds", "150")
    tab.type("First month", "June 2026")
    tab.click("Suggest from history")
    expect not tab.is_visible("Lowest for Wages") and tab.value("Highest for Refunds") == "150"

    tab.type("First month", "July 2026")
    tab.type("Plus and minus", "50%")
    tab.click("Suggest from history")
    tab.type("Highest for Wages", "45000")
    tab.click("Change ranges")
    tab.click("Save the change")
    expect tab.texts(css(".plan li:not(.muted)")) == [
      "From Jul 2026: £14,500 to £45,000 (branch's own)",
      "From Jul 2026: £50 to £150 (branch's own)",
    ]
  })
}

test "a retired line gets no suggestion, and only head office may ask" with scenarios {
  play(() => {
    firm = firm_with_history()
    firm.retire(firm.refunds)
    call = Server.suggestions.for_branch(firm.leeds, month("2026-11"), 10)
    expect firm.office.send(call).map(it => it.line_id) == [firm.wages]
    for caller in [firm.ann, firm.bo, firm.rae] {
      expect caller.post_call(Server.suggestions.for_branch(firm.leeds, month("2026-11"), 10))
          .status()
        == 403
    }
  })
}
