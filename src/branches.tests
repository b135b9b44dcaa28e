import test_tabs { css }
import server/scenarios
import ../share/months { month }
import ./account { signed_in }
import ./main { play }

test "head office adds a branch, renames it and closes it" with scenarios, test_tabs {
  play(() => {
    tab = signed_in("admin").open_tab("/set-up/branches")
    tab.click("Add a branch")
    tab.type("Name", "Leds")
    tab.type("First return", "November 2026")
    tab.click("Add branch")
    expect tab.texts(css("tbody td")) == ["Leds", "Nov 2026", "Still open", "Ranges Edit"]

    tab.click("Edit Leds")
    tab.type("Name", "Leeds")
    tab.type("Last return", "February 2027")
    tab.click("Save")
    expect tab.texts(css("tbody td")) == ["Leeds", "Nov 2026", "Feb 2027", "Ranges Edit"]
  })
}

test "a branch needs a name of its own, and a likely first month" with scenarios {
  play(() => {
    office = signed_in("admin")
    _ = office.send(Server.branches.add("Leeds", month("2027-01")))
    expect office.send(Server.branches.add(" LEEDS", month("2027-01"))) fails e
      and e.message == "There's already a branch with that name."
    for far in ["0027-01", "9999-12"] {
      expect office.send(Server.branches.add("York", month(far))) fails e
        and e.message == "Choose a month within ten years of this one."
    }
  })
}
