import calls { Edit }
import tasks
import test_tabs { css }
import server/scenarios { anonymous, kill, start, wait }
import ../share/amounts { Number, range }
import ../share/months { month }
import ./explanations
import ./filing
import ./firm { Firm, new_firm, proposal }
import ./home
import ./main { play }
import ./returns
import ./review

fn listed(firm: Firm) -> List<Correction> {
  :review(queue) = firm.rae.send(Server.home.show()) else panic("a reviewer gets the queue")
  queue.corrected
}

fn changes_listed(firm: Firm) -> List<Text> {
  listed(firm).map(it => "{it.unit.show(it.flag.was)} to {it.unit.show(it.flag.now)}")
}

test "a reviewer is told when a flagged figure is corrected to a normal one"
    with scenarios, test_tabs {
  play(() => {
    firm = new_firm()
    firm.file_900()
    firm.rae.send(Server.review.send_back(firm.leeds, 1, "Why?"))
    wait(1h)
    firm.file("2026-11", 20_000, 499)
    expect firm.standings("2026-11") == [:normal, :normal]
    expect firm.ann.send(Server.home.show()) is :branch(leeds) and leeds.unexplained.is_empty()

    tab = firm.rae.open_tab("/")
    expect tab.has_text(css("main"), "Corrected after a flag")
    expect tab.texts(css(".corrected small"))
      == ["Corrected from £900 to £499 by ann on Mar 1, 2027, 10:00 AM"]
    expect not tab.is_visible("Nothing is waiting for you.")
    tab.click("Refunds at Leeds, November 2026")
    expect tab.address() == "/branches/{firm.leeds}/returns/2026-11"
  })
}

test "a correction to a covered figure is listed, even once its explanation is withdrawn"
    with scenarios {
  play(() => {
    firm = new_firm()
    firm.explain(proposal(firm.refunds, range(600, 700), "2026-11", "2026-11"))
    firm.accept(1)
    firm.file_900()
    firm.file("2026-11", 20_000, 700)
    expect firm.standings("2026-11") == [:normal, :covered]
    expect changes_listed(firm) == ["£900 to £700"]
    firm.ann.send(Server.explanations.withdraw(firm.leeds, 2))
    expect changes_listed(firm) == ["£900 to £700"]
  })
}

test "a correction that clears no flag isn't listed, even if its figure passes later"
    with scenarios {
  play(() => {
    firm = new_firm()
    firm.explain(proposal(firm.refunds, range(600, 700), "2027-01", "2027-01"))
    firm.accept(1)
    for refunds in [100, 200] { firm.file("2026-12", 20_000, Number(refunds)) }
    for refunds in [650, 400] { firm.file("2027-01", 20_000, Number(refunds)) }
    firm.file_900()
    firm.file("2026-11", 20_000, 950)
    firm.file("2026-11", 21_000, 950)
    expect listed(firm).is_empty()
    firm.accept(2)
    expect listed(firm).is_empty()
  })
}

test "each correction stays listed, whatever happens to its figure, range, line or branch"
    with scenarios {
  play(() => {
    firm = new_firm()
    firm.file_900()
    for refunds in [400, 900, 450] { firm.file("2026-11", 20_000, Number(refunds)) }
    expect changes_listed(firm) == ["£900 to £400", "£900 to £450"]

    firm.set_normal_refunds("2026-11", range(0, 1_000))
    firm.retire(firm.refunds)
    firm.close(firm.leeds, month("2026-11"))
    kill()
    start([])
    expect changes_listed(firm) == ["£900 to £400", "£900 to £450"]
    firm.office.send(Server.review.mark_seen(firm.leeds, 2, firm.refunds))
    expect changes_listed(firm) == ["£900 to £450"]
  })
}

test "a reviewer marks one line's correction as seen, and the return's history says so"
    with scenarios, test_tabs {
  play(() => {
    firm = new_firm()
    recall = proposal(firm.refunds, range(800, 1_000), "2026-11", "2026-11")
    firm.file("2026-11", 25_000, 900, [firm.refit(), recall])
    firm.file("2026-11", 20_000, 499)
    wait(1h)
    tab = firm.rae.open_tab("/")
    tab.click("Mark as seen: Refunds at Leeds, November 2026, £900 to £499")
    tab.click(css("dialog button", text: "Mark as seen"))
    expect tab.texts(css(".corrected a")) == ["Wages at Leeds, November 2026"]

    for reader in [firm.rae, firm.ann] {
      expect reader.open_tab("/branches/{firm.leeds}/returns/2026-11").texts(css(".history small"))
        == ["rae marked the change to Refunds as seen on Mar 1, 2027, 10:00 AM"]
    }
  })
}

test "only a reviewer or head office marks a correction, and only one that's listed"
    with scenarios {
  play(() => {
    firm = new_firm()
    firm.file_900()
    for refunds in [950, 499] { firm.file("2026-11", 20_000, Number(refunds)) }
    for (caller, branch_id, number, line_id, status) in [
      (anonymous(), firm.leeds, 3, firm.refunds, 401),
      (firm.ann, firm.leeds, 3, firm.refunds, 403),
      (firm.bo, firm.leeds, 3, firm.refunds, 403),
      (firm.rae, firm.york, 3, firm.refunds, 404),
      (firm.rae, firm.leeds, 3, firm.wages, 404),
      (firm.rae, firm.leeds, 2, firm.refunds, 404),
      (firm.rae, firm.leeds, 4, firm.refunds, 404),
    ] {
      expect caller.post_call(Server.review.mark_seen(branch_id, number, line_id)).status()
        == status
    }

    expect changes_listed(firm) == ["£950 to £499"]
  })
}

test "when two people mark a correction at once, one mark stands, and a newer correction stays"
    with scenarios {
  simulate(only: [], () => play(() => {
    firm = new_firm()
    firm.file_900()
    for refunds in [400, 900] { firm.file("2026-11", 20_000, Number(refunds)) }
    marking = Server.review.mark_seen(firm.leeds, 2, firm.refunds)
    change = Edit.of(firm.sheet(20_000, 900), firm.sheet(20_000, 450))
    attempts = [
      firm.rae.new_call(marking),
      firm.office.new_call(marking),
      firm.ann.new_call(Server.filing.file(firm.leeds, month("2026-11"), change, [])),
    ]

    replies = tasks.map_index(attempts.size, i => attempts[i].send())
    expect replies.count(reply => reply.contains("has already marked that as seen")) == 1
    expect changes_listed(firm) == ["£900 to £450"]
    versions = firm.ann.send(Server.returns.show(firm.leeds, month("2026-11"))).versions
    expect versions.map(it => it.seen.size) == [0, 1, 0, 0]
    expect versions[1].seen[0].reviewer
      == if replies[0].status() == 200 { "rae" } else { "Head office" }
  }))
}
