// Follows the example in README.md. A scene begins in March 2027, so last month is February.
import test_tabs { css, open_tab }
import server/scenarios { checkpoint, wait }
import ./account { mailed_code, sign_in_by_form }
import ./forms { fill, fill_reason }
import ./main { play }

test "a newcomer gets from an empty server to a return that passes quietly"
    with scenarios, test_tabs {
  set_time_limit(2m)
  play(() => {
    office = open_tab("/")
    sign_in_by_form(office, "admin", "a-password")
    office.click("Set-up")
    office.click("Add a line")
    fill(office, [("Name", "Wages"), ("Lowest", "18000"), ("Highest", "22000")])
    office.click("Add line")
    office.click(css("[role=tab]", text: "Branches"))
    office.click("Add a branch")
    fill(office, [("Name", "Leeds")])
    office.click("Add branch")

    since = checkpoint()
    office.click("People")
    office.click("Invite someone")
    fill(office, [
      ("Their name", "Ann"), ("Their email", "ann@example.com"), ("Their branch", "Leeds"),
    ])
    office.click("Invite")
    ann = open_tab("/reset#{mailed_code("ann", since)}", browser: "private")
    fill(ann, [("Password", "a-password")])
    ann.click("Set password")
    ann.click("Sign in with it")
    sign_in_by_form(ann, "ann", "a-password")

    ann.click("File February 2027")
    fill(ann, [("Wages", "25000")])
    expect ann.is_visible("Flagged, needs a reason")
    fill_reason(ann, "Refit", "24000", "26000", "March 2027")
    ann.click("File return")
    expect ann.is_visible("Flagged, in review")

    office.click("To review")
    expect office.texts(css("article :is(h3, .badge)")) == ["Wages at Leeds", "Fresh surprise"]
    office.click("Accept Wages at Leeds")
    office.click("Accept explanation")

    ann.click("My branch")
    ann.click("File March 2027 early")
    fill(ann, [("Wages", "25500")])
    expect ann.is_visible("Covered") and not ann.is_visible("Reason")
    ann.click("File return")
    expect ann.is_visible("Leeds · 0 flagged · 1 covered")
    wait(5s)
    expect office.is_visible("Nothing is waiting for you.")
  })
}
