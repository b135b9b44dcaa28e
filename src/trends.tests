import test_tabs { BrowserTab, css }
import server/scenarios
import ../share/amounts { range }
import ./firm { new_firm, proposal }
import ./main { play }
import ./review

// Reads a shape's attributes as percentages.
pub fn position(tab: BrowserTab, selector: Str, attributes: [Str]) -> List<F64?> {
  attributes.map(name => tab.attribute(css(selector), name)?.strip_suffix("%")?.to_float())
}

test "a line's chart and table show each figure against what was agreed" with scenarios, test_tabs {
  play(() => {
    firm = new_firm()
    firm.file("2026-11", 25_000, 0, [firm.refit()])
    firm.accept(1)
    firm.file("2026-12", 20_000, 0)
    firm.file("2027-02", 23_000, 0, [
      proposal(firm.wages, range(0, 99_000), "2027-02", "2027-02", "Busy"),
    ])
    firm.rae.send(Server.review.send_back(firm.leeds, 2, "Too wide"))
    firm.explain(proposal(firm.refunds, range(0, 900), "2027-01", "2027-01"))

    tab = firm.ann.open_tab("/branches/{firm.leeds}/lines/{firm.wages}")
    expect tab.texts(css("tbody td")) == [
      "February 2027", "£23,000", "£18,000 to £22,000", "Flagged, needs a reason", "Returned: Busy",
      "December 2026", "£20,000", "£18,000 to £22,000", "Normal", "",
      "November 2026", "£25,000", "£18,000 to £22,000", "Covered", "Refit",
    ]
    expect tab.texts(css(".list a"))
      == ["£0 to £99,000, Feb 2027 only", "£24,000 to £26,000, Nov 2026 to Jan 2027"]

    // The chart has 20 months from February 2026, and goes from £26,000 down to £18,000.
    expect position(tab, ".cover", ["x", "width", "y", "height"]) == [45.0, 15.0, 0.0, 25.0]
    expect position(tab, ".dot.is-covered", ["cx", "cy"]) == [47.5, 12.5]
    expect position(tab, ".dot.is-normal", ["cx", "cy"]) == [52.5, 75.0]
    expect position(tab, ".dot.is-needs_reason", ["cx", "cy"]) == [62.5, 37.5]
    expect tab.count(css(".trace")) == 1  // No line crosses January, which has no return.
  })
}
