import test_tabs { css }
import server/scenarios
import ../share/amounts { range }
import ../share/months { month }
import ./account { signed_in }
import ./main { play }

test "head office adds a line, plans a new range, renames it and retires it"
    with scenarios, test_tabs {
  play(() => {
    tab = signed_in("admin").open_tab("/set-up/lines")
    tab.click("Add a line")
    tab.type("Name", "Pay")
    tab.type("Lowest", "18000")
    tab.type("Highest", "2200")
    tab.click("Add line")
    expect tab.is_visible("The lowest figure can't be above the highest.")
    tab.type("Highest", "22,000")
    tab.click("Add line")
    expect tab.texts(css("tbody td"))[..3] == ["Pay", "£18,000 to £22,000", "None"]

    tab.click("Change Pay")
    tab.click("Change the normal range")
    tab.type("Highest", "23000.50")
    tab.type("Starting with the return for", "April 2027")
    tab.click("Change range")
    tab.click("Change Pay")
    tab.click("Rename")
    tab.type("Name", "Wages")
    tab.click("Save")
    expect tab.texts(css("tbody td"))[..2] == ["Wages", "£18,000 to £22,000"]
    expect tab.texts(css("tbody li"))
      == ["From Apr 2027: £18,000 to £23,000.50", "Before that: £18,000 to £22,000"]

    tab.click("Change Wages")
    tab.click("Leave off new returns")
    expect tab.is_visible("Retired")
  })
}

test "a range isn't changed from a screen that's out of date" with scenarios {
  play(() => {
    office = signed_in("admin")
    _ = office.send(Server.lines.add("Wages", :pounds, range(1, 2)))
    seen = Seen.of(office.send(Server.lines.list())[0])
    office.send(Server.lines.change_range(seen, month("2027-03"), range(1, 3)))
    expect office.send(Server.lines.change_range(seen, month("2027-02"), range(1, 4))) fails e
      and e.message.contains("changed since you saw it")
  })
}

test "two lines can't share a name" with scenarios {
  play(() => {
    office = signed_in("admin")
    _ = office.send(Server.lines.add("Wages", :pounds, range(1, 2)))
    id = office.send(Server.lines.add("Rent", :pounds, range(1, 2)))
    taken = "There's already a line with that name."
    expect office.send(Server.lines.add("wages", :hours, range(1, 2))) fails e
      and e.message == taken
    expect office.send(Server.lines.rename(id, Edit.of("Rent", "Wages"))) fails e
      and e.message == taken
  })
}
