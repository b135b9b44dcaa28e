import test_tabs { css }
import server/scenarios
import ../share/amounts { range }
import ./firm { Firm, new_firm, proposal }
import ./main { play }
import ./review

// Ann files refunds of £900 for November, and gives a reason for £800 to £1,000.
fn file_900(firm: Firm) {
  firm.file("2026-11", 20_000, 900, [
    proposal(firm.refunds, range(800, 1_000), "2026-11", "2026-11"),
  ])
}

test "a reviewer is told when a flagged figure is corrected to a normal one"
    with scenarios, test_tabs {
  play(() => {
    firm = new_firm()
    file_900(firm)
    firm.rae.send(Server.review.send_back(firm.leeds, 1, "Why?"))
    firm.file("2026-11", 20_000, 499)
    expect firm.standings("2026-11") == [:normal, :normal]

    tab = firm.rae.open_tab("/")
    expect tab.has_text(css("main"), "Corrected after a flag")
    expect tab.has_text(css("main"), "£900 to £499")
  })
}
