import calls { Edit, Seen }
import tasks
import test_tabs { css }
import server/scenarios { TestClient }
import ../share/amounts { Amount, range }
import ../share/months { month }
import ../share/own_ranges { Setting, period }
import ./firm { Firm, change_range, new_firm, proposal, seen_line, set_ranges }
import ./home
import ./lines
import ./main { play }
import ./people { Job, move }
import ./account { signed_in }
import ./ranges
import ./review
import ../share/flags

fn effect(newly_flagged: Int, cleared: Int) -> Effect { Effect { newly_flagged, cleared } }

// At Leeds, November's wages are in review, December's are normal and January's are covered.
fn three_months() -> Firm {
  firm = new_firm()
  firm.file("2026-11", 30_000, 0, [
    proposal(firm.wages, range(29_000, 31_000), "2026-11", "2027-01"),
  ])
  firm.file("2026-12", 20_000, 0)
  firm.file("2027-01", 25_000, 0, [
    proposal(firm.wages, range(25_000, 25_000), "2027-01", "2027-01"),
  ])
  firm.accept(2)
  firm
}

fn wages_standings(firm: Firm) -> List<flags.Standing> {
  ["2026-11", "2026-12", "2027-01"].map(it => firm.standings(it)[0])
}

test "head office is told what a change would flag and clear, and figures are judged again"
    with scenarios {
  play(() => {
    firm = three_months()
    own: List<Setting> = [Setting { line_id: firm.wages, range: range(27_000, 33_000) }]
    expect firm.office.send(Server.ranges.preview(firm.leeds, period("2026-11", "2026-11"), own))
      == effect(0, 1)
    expect firm.office.send(Server.ranges.preview(firm.leeds, period("2026-11"), own))
      == effect(1, 1)
    expect wages_standings(firm) == [:in_review, :normal, :covered]

    firm.set_own_wages("2026-11", none, range(27_000, 33_000))
    expect wages_standings(firm) == [:normal, :needs_reason, :covered]
  })
}

test "a waiting explanation is closed for good when its last flag is cleared"
    with scenarios, test_tabs {
  play(() => {
    firm = three_months()
    firm.set_own_wages("2026-11", none, range(27_000, 33_000))
    expect firm.stages() == [:no_longer_needed, :run_out]
    :review(queue) = firm.rae.send(Server.home.show()) else panic("a reviewer gets the queue")
    expect queue.waiting.is_empty() and queue.corrected.is_empty()

    closed = "That explanation is no longer needed, since the normal range has changed."
    expect firm.accept(1) fails e and e.message == closed
    expect firm.explain(firm.refit(), follows: 1) fails e and e.message == closed
    tab = firm.ann.open_tab("/branches/{firm.leeds}/explanations/1")
    expect tab.texts(css("main header .badge")) == ["No longer needed"]
    expect tab.texts(css("figcaption"))[1]
      .starts_with("Closed after a change of range by Head office")
    expect tab.count(css("main header .button")) == 0

    firm.set_own_wages("2026-11", none, none)
    expect wages_standings(firm) == [:needs_reason, :normal, :covered]
    tab.visit("/")
    expect tab.is_visible("Explain") and not tab.is_visible("Revise")
  })
}

test "one that runs past the change's last month stays waiting" with scenarios {
  last = each("2026-11", "2026-12", "2027-01")
  play(() => {
    firm = three_months()
    firm.set_own_wages("2026-11", last, range(27_000, 33_000))
    expect firm.stages()[0] == if last == "2027-01" { :no_longer_needed } else { :waiting }
  })
}

test "one that has another flagged figure stays waiting, even if that's newly flagged"
    with scenarios {
  december: Amount = each(34_000, 22_000)
  play(() => {
    firm = new_firm()
    low = min(december, 29_000)
    firm.file("2026-11", 30_000, 0, [
      proposal(firm.wages, range(low, 35_000), "2026-11", "2026-12"),
    ])
    firm.file("2026-12", december, 0)
    firm.set_own_wages("2026-11", none, range(27_000, 33_000))
    expect firm.stages() == [:waiting] and firm.standings("2026-12")[0] == :in_review
  })
}

test "an explanation is either accepted or closed, if both are tried at once" with scenarios {
  simulate(only: [], () => play(() => {
    firm = three_months()
    own = Setting { line_id: firm.wages, range: range(27_000, 33_000) }
    attempts = [
      firm.rae.new_call(Server.review.accept(firm.leeds, 1)),
      firm.office.new_call(
        Server.ranges.set(firm.leeds, Seen.of(0), period("2026-11"), [own], effect(1, 1))
      ),
    ]

    replies = tasks.map_index(attempts.size, i => attempts[i].send())
    is_accepted = replies[0].status() == 200
    expect replies[0].contains("no longer needed") == (not is_accepted)
    expect replies[1].contains("Those counts have changed") == is_accepted
    expect wages_standings(firm)[0] == if is_accepted { :covered } else { :normal }
  }))
}

test "a change to the firm's range counts every branch that's on it" with scenarios, test_tabs {
  play(() => {
    firm = three_months()
    for filed in ["2026-11", "2026-12"] { firm.file_york(filed, 20_000, 0) }
    firm.set_own_wages("2026-12", "2026-12", range(20_000, 20_000))

    tab = firm.office.open_tab("/set-up/lines")
    tab.click("Change Wages")
    tab.click("Change the normal range")
    tab.type("Lowest", "27000")
    tab.type("Highest", "33000")
    tab.type("Starting with the return for", "November 2026")
    tab.click("Change range")
    expect tab.has_text(css("dialog.confirm"), "newly flag 2 filed figures, and clear 1 flag.")
    tab.click("Go back")
    expect wages_standings(firm) == [:in_review, :normal, :covered]
    tab.click("Change range")
    tab.click("Save the change")
    expect wages_standings(firm) == [:normal, :normal, :covered]
    expect firm.stages()[0] == :no_longer_needed
  })
}

test "nothing is saved if the counts have changed since head office was told them" with scenarios {
  play(() => {
    firm = new_firm()
    firm.file("2026-11", 20_000, 0)
    own = Setting { line_id: firm.wages, range: range(27_000, 33_000) }
    refunds = seen_line(firm.office, firm.refunds)
    for call in [
      firm.office.new_call(
        Server.ranges.set(firm.leeds, Seen.of(0), period("2026-11"), [own], effect(0, 0))
      ),
      firm.office.new_call(
        Server.lines.change_range(refunds, month("2026-11"), range(1, 2), effect(0, 0))
      ),
    ] {
      expect call.send().contains("Those counts have changed since you saw them.")
    }

    expect firm.standings("2026-11") == [:normal, :normal]
  })
}

test "a change to the firm's range stops a change to a branch's only if it moves a count"
    with scenarios {
  firms_high: Amount = each(23_000, 20_000)
  play(() => {
    firm = new_firm()
    firm.file("2026-11", 21_000, 0)
    november = period("2026-11", "2026-11")
    own: List<Setting> = [Setting { line_id: firm.wages, range: range(10_000, 15_000) }]
    told = firm.office.send(Server.ranges.preview(firm.leeds, november, own))
    expect told == effect(1, 0)

    firm.set_normal_wages("2026-11", range(18_000, firms_high))
    confirming = Server.ranges.set(firm.leeds, Seen.of(0), november, own, told)
    if firms_high == 23_000 {
      firm.office.send(confirming)
      expect firm.changes_recorded() == 2
    } else {
      expect firm.office.send(confirming) fails e
        and e.message == "Those counts have changed since you saw them. Try again for the new ones."
      expect firm.changes_recorded() == 1
    }
  })
}

// Ann has filed refunds of £900 at Leeds, and has since joined head office.
fn former_manager(firm: Firm) -> TestClient {
  firm.file("2026-11", 20_000, 900, [proposal(firm.refunds, range(0, 900), "2026-11", "2026-11")])
  move("ann", Job { role: :head_office })
  signed_in("ann")
}

test "nobody clears a flag by changing a range, at a branch where they've filed" with scenarios {
  play(() => {
    firm = new_firm()
    ann = former_manager(firm)
    refunds = Setting { line_id: firm.refunds, range: range(0, 1_000) }
    both: List<Setting> = [Setting { line_id: firm.wages, range: range(1, 2) }, copy refunds]
    refusal = "That would clear a flag at Leeds, where you've filed or explained figures, so a colleague has to do it."
    expect set_ranges(ann, firm.leeds, "2026-11", none, both) fails e and e.message == refusal
    expect change_range(ann, firm.refunds, "2026-11", range(0, 1_000)) fails e
      and e.message == refusal

    // It's no different if she doesn't ask what it would do.
    expect ann.send(
      Server.ranges.set(firm.leeds, Seen.of(0), period("2026-11"), both, effect(1, 1))
    ) fails e and e.message == refusal
    wider = Server.lines.change_range(
      seen_line(ann, firm.refunds),
      month("2026-11"),
      range(0, 1_000),
      effect(0, 1),
    )
    expect ann.send(wider) fails e and e.message == refusal

    expect firm.changes_recorded() == 0
    set_ranges(ann, firm.leeds, "2026-12", none, [copy refunds])
    set_ranges(ann, firm.york, "2026-11", none, [copy refunds])
    expect firm.standings("2026-11") == [:normal, :in_review]
    set_ranges(firm.office, firm.leeds, "2026-11", none, [refunds])
    expect firm.standings("2026-11") == [:normal, :normal]
  })
}

test "the form shows that refusal, and keeps what was typed" with scenarios, test_tabs {
  play(() => {
    firm = new_firm()
    tab = former_manager(firm).open_tab("/set-up/branches/{firm.leeds}/ranges")
    tab.type("First month", "November 2026")
    tab.type("Change to Refunds", "Its own range")
    tab.type("Lowest for Refunds", "0")
    tab.type("Highest for Refunds", "1000")
    tab.click("Change ranges")
    expect tab.has_text(css("form"), "so a colleague has to do it.")

    tab.type("First month", "December 2026")
    tab.click("Change ranges")
    tab.click("Save the change")
    expect tab.is_visible("From Dec 2026: £0 to £1,000 (branch's own)")
  })
}

test "nor do they by going back to the firm's range, once they've widened that" with scenarios {
  play(() => {
    firm = new_firm()
    ann = former_manager(firm)
    set_ranges(ann, firm.leeds, "2026-11", none, [
      Setting { line_id: firm.refunds, range: range(0, 500) },
    ])
    change_range(ann, firm.refunds, "2026-11", range(0, 1_000))
    back = Setting { line_id: firm.refunds, range: none }
    expect set_ranges(ann, firm.leeds, "2026-11", none, [back]) fails e and e.kind is :forbidden
    expect firm.standings("2026-11") == [:normal, :in_review]
  })
}
