// Once a tab learns that its person has been moved, it shows nothing that they may no longer see.
import test_tabs { BrowserTab, css }
import server/scenarios { becomes_true, wait }
import ./account { signed_in }
import ./firm { new_firm }
import ./forms { begin_november, expect_whole, fill }
import ./main { play }
import ./people { Job, invited, move }
import ./roles { Role }

with scenarios, test_tabs

test "a manager who is moved isn't shown her old branch's return by going back" {
  play(() => {
    firm = new_firm()
    firm.file("2026-11", 25_000, 0, [firm.refit()])
    tab = firm.ann.open_tab("/branches/{firm.leeds}/returns/2026-11")
    expect shown_of(tab, ["£25,000", "Refit", "ann filed it"]).size == 3
    tab.click("My branch")
    move("ann", Job { role: :manager, branch_id: firm.york })
    expect becomes_true(10s, () => tab.texts(css("h1")) == ["York"])

    tab.set_network(:offline)
    tab.back()
    expect_never_shown(tab, ["Leeds", "£25,000", "Refit", "ann filed it"], 20s)
  })
}

test "a reviewer who is made a manager isn't shown another branch's return by going back" {
  play(() => {
    firm = new_firm()
    firm.file_york("2026-11", 25_000, 0, [firm.refit()])
    tab = firm.rae.open_tab("/branches/{firm.york}/returns/2026-11")
    expect shown_of(tab, ["£25,000", "Refit", "bo filed it"]).size == 3
    tab.click("To review")
    move("rae", Job { role: :manager, branch_id: firm.leeds })
    expect becomes_true(10s, () => tab.texts(css("h1")) == ["Leeds"])

    tab.set_network(:offline)
    tab.back()
    expect_never_shown(tab, ["York", "£25,000", "Refit", "bo filed it"], 20s)
  })
}

test "unsent work for an old branch is hidden, until its manager is moved back" {
  play(() => {
    firm = new_firm()
    tab = begin_november(firm)
    move("ann", Job { role: :manager, branch_id: firm.york })
    wait(5s)
    expect tab.texts(css("h1")) == ["That branch isn't one that you can see."]
    expect shown_of(tab, ["25000", "Refit"]) == []

    move("ann", Job { role: :manager, branch_id: firm.leeds })
    wait(5s)
    expect_whole(firm, tab)
  })
}

test "a reviewer who is moved to head office stays on her screen, and gains its link" {
  play(() => {
    tab = new_firm().rae.open_tab("/explanations")
    expect not tab.is_visible("Set-up")
    move("rae", Job { role: :head_office })
    wait(5s)
    expect tab.address() == "/explanations" and tab.texts(css("h1")) == ["Explanations"]
    expect tab.is_visible("Set-up")
  })
}

table Move              | who: Str | role: Role | is_to_york: Bool {
  to_another_branch     | "ann"    | :manager   | true
  to_no_branch          | "ann"    | :manager   | false
  reviewer_to_branch    | "rae"    | :manager   | true
  head_office_to_branch | "hal"    | :manager   | true
  head_office_to_review | "hal"    | :reviewer  | false
}

// They go through every screen that has something of Leeds's, or of head office's.
test "no screen in a tab's history shows what its person has lost, wherever they were" {
  set_time_limit(10m)
  change = each(Move.all)
  links = tour(change.who)
  steps_back = each(0..=links.size)
  play(() => {
    firm = new_firm()
    firm.file("2026-11", 25_000, 0, [firm.refit()])
    _ = invited("hal", :head_office)
    secrets: List<Str> = if change.role is :reviewer {
      ["ann@example.com"]
    } else {
      ["ann@example.com", "Leeds", "25,000", "Refit", "31000", "Unsent"]
    }

    tab = signed_in(change.who).open_tab("/")
    for link in links {
      tab.click(link)
      if link == "Correct a figure" { fill(tab, [("Wages", "31000")]) }
      if tab.count(css("textarea")) > 0 { fill(tab, [("Reason", "Unsent")]) }
    }

    expect not shown_of(tab, secrets).is_empty()
    for _ in 0..steps_back { tab.back() }
    branch_id: Text? = if change.is_to_york { firm.york } else { none }
    move(change.who, Job { role: change.role, branch_id })
    wait(5s)
    expect shown_of(tab, secrets) == []

    tab.set_network(:offline)
    for step in 0..steps_back + links.size {
      if step < steps_back { tab.forward() } else { tab.back() }
      expect_never_shown(tab, secrets, 5s)
    }
  })
}

fn tour(who: Str) -> List<Text> {
  to_return: List<Text> = ["Branches", "Leeds", "November 2026"]
  match who {
    "ann" => [
      "November 2026", "Correct a figure", "Explanations", "Wages", css("main a.primary"),
      "My branch", "Wages",
    ]
    "rae" => to_return + ["Wages", "Explanations", "Wages"]
    else => to_return + ["Set-up", "People"]
  }
}

fn shown_of(tab: BrowserTab, secrets: [Str]) -> List<Text> {
  screen = "{tab.title()} {tab.screen()}"
  secrets.filter(it => screen.contains(it)).map(it => Text(it))
}

fn expect_never_shown(tab: BrowserTab, secrets: [Str], time: Duration) {
  for pause in [0s, 1s, time] {
    wait(pause)
    expect shown_of(tab, secrets) == []
  }
}
