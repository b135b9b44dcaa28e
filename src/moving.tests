// Once a tab learns that its person has been moved, it shows nothing that they may no longer see.
import test_tabs { BrowserTab, css }
import server/scenarios { becomes_true, wait }
import ./firm { Firm, new_firm }
import ./main { play }
import ./people { Job, move }

with scenarios, test_tabs

test "a manager who is moved isn't shown her old branch's return by going back" {
  play(() => {
    firm = new_firm()
    firm.file("2026-11", 25_000, 0, [firm.refit()])
    tab = firm.ann.open_tab("/branches/{firm.leeds}/returns/2026-11")
    expect shown_of(tab, ["£25,000", "Refit", "ann filed it"]).size == 3
    tab.click("My branch")
    move("ann", Job { role: :manager, branch_id: firm.york })
    expect becomes_true(10s, () => tab.texts(css("h1")) == ["York"])

    tab.set_network(:offline)
    tab.back()
    expect_never_shown(tab, ["Leeds", "£25,000", "Refit", "ann filed it"])
  })
}

test "a reviewer who is made a manager isn't shown another branch's return by going back" {
  play(() => {
    firm = new_firm()
    firm.file_york("2026-11", 25_000, 0, [firm.refit()])
    tab = firm.rae.open_tab("/branches/{firm.york}/returns/2026-11")
    expect shown_of(tab, ["£25,000", "Refit", "bo filed it"]).size == 3
    tab.click("To review")
    move("rae", Job { role: :manager, branch_id: firm.leeds })
    expect becomes_true(10s, () => tab.texts(css("h1")) == ["Leeds"])

    tab.set_network(:offline)
    tab.back()
    expect_never_shown(tab, ["York", "£25,000", "Refit", "bo filed it"])
  })
}

fn shown_of(tab: BrowserTab, secrets: [Str]) -> List<Text> {
  screen = "{tab.title()} {tab.screen()}"
  secrets.filter(it => screen.contains(it)).map(it => Text(it))
}

fn expect_never_shown(tab: BrowserTab, secrets: [Str]) {
  for pause in [0s, 1s, 20s] {
    wait(pause)
    expect shown_of(tab, secrets) == []
  }
}
