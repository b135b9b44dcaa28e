import test_tabs { css }
import server/scenarios
import ../share/amounts { range }
import ../share/months { month }
import ./account { signed_in }
import ./firm { new_firm, no_effect, proposal }
import ./main { play }
import ./trends { position }

test "head office adds a line, plans a new range, renames it and retires it"
    with scenarios, test_tabs {
  play(() => {
    tab = signed_in("admin").open_tab("/set-up/lines")
    tab.click("Add a line")
    tab.type("Name", "Pay")
    tab.type("Lowest", "18000")
    tab.type("Highest", "2200")
    tab.click("Add line")
    expect tab.is_visible("The lowest figure can't be above the highest.")
    tab.type("Highest", "22,000")
    tab.click("Add line")
    expect tab.texts(css("tbody td"))[..3] == ["Pay", "£18,000 to £22,000", "None"]

    tab.click("Change Pay")
    tab.click("Change the normal range")
    tab.type("Highest", "23000.50")
    tab.type("Starting with the return for", "April 2027")
    tab.click("Change range")
    tab.click("Save the change")
    tab.click("Change Pay")
    tab.click("Rename")
    tab.type("Name", "Wages")
    tab.click("Save")
    expect tab.texts(css("tbody td"))[..2] == ["Wages", "£18,000 to £22,000"]
    expect tab.texts(css("tbody li"))
      == ["From Apr 2027: £18,000 to £23,000.50", "Before that: £18,000 to £22,000"]

    tab.click("Change Wages")
    tab.click("Leave off new returns")
    expect tab.is_visible("Retired")
  })
}

test "a range isn't changed from a screen that's out of date" with scenarios {
  play(() => {
    office = signed_in("admin")
    _ = office.send(Server.lines.add("Wages", :pounds, range(1, 2)))
    seen = Seen.of(office.send(Server.lines.list())[0])
    office.send(Server.lines.change_range(seen, month("2027-03"), range(1, 3), no_effect))
    expect office.send(
      Server.lines.change_range(seen, month("2027-02"), range(1, 4), no_effect)
    ) fails e and e.message.contains("changed since you saw it")
  })
}

test "two lines can't share a name" with scenarios {
  play(() => {
    office = signed_in("admin")
    _ = office.send(Server.lines.add("Wages", :pounds, range(1, 2)))
    id = office.send(Server.lines.add("Rent", :pounds, range(1, 2)))
    taken = "There's already a line with that name."
    expect office.send(Server.lines.add("wages", :hours, range(1, 2))) fails e
      and e.message == taken
    expect office.send(Server.lines.rename(id, Edit.of("Rent", "Wages"))) fails e
      and e.message == taken
  })
}

test "every screen shows the range that's normal in the month that it's about"
    with scenarios, test_tabs {
  play(() => {
    firm = new_firm()
    for (start, normal) in [("2027-01", range(0, 600)), ("2027-02", range(0, 800))] {
      firm.set_normal_refunds(start, normal)
    }

    firm.file("2027-01", 20_000, 700, [proposal(firm.refunds, range(0, 700), "2027-01", "2027-02")])
    for screen in ["returns/2027-01", "returns/2027-01/file", "explanations/1"] {
      expect firm.ann.open_tab("/branches/{firm.leeds}/{screen}")
        .has_text(css("main"), "£0 to £600")
    }

    board = firm.rae.open_tab("/branches?month=2027-01")
    expect board.attribute(css(".is-in_review"), "data-tip")
      == "Flagged, in review. Normally £0 to £600"

    // The chart goes up to £800. December, January and February start 50%, 55% and 60% across.
    chart = firm.rae.open_tab("/branches/{firm.leeds}/lines/{firm.refunds}")
    expect chart.has_text(css("main"), "Normally £0 to £800")
    for (x, height) in [(50, 62.5), (55, 75.0), (60, 100.0)] {
      expect position(chart, "rect.band[x^='{x}']", ["height"]) == [height]
    }
  })
}
