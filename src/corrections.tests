import calls { Edit }
import test_tabs { css }
import server/scenarios { kill, start, wait }
import ../share/amounts { Number, range }
import ./branches
import ./explanations
import ./firm { Firm, new_firm, proposal }
import ./home
import ./lines
import ./main { play }
import ./review
import ./state { Branch }

// Ann files refunds of £900 for November, and gives a reason for £800 to £1,000.
fn file_900(firm: Firm) {
  firm.file("2026-11", 20_000, 900, [
    proposal(firm.refunds, range(800, 1_000), "2026-11", "2026-11"),
  ])
}

pub fn listed(firm: Firm) -> List<Correction> {
  :review(queue) = firm.rae.send(Server.home.show()) else panic("a reviewer gets the queue")
  queue.corrected
}

fn changes_listed(firm: Firm) -> List<Text> {
  listed(firm).map(it => "{it.unit.show(it.flag.was)} to {it.unit.show(it.flag.now)}")
}

test "a reviewer is told when a flagged figure is corrected to a normal one"
    with scenarios, test_tabs {
  play(() => {
    firm = new_firm()
    file_900(firm)
    firm.rae.send(Server.review.send_back(firm.leeds, 1, "Why?"))
    wait(1h)
    firm.file("2026-11", 20_000, 499)
    expect firm.standings("2026-11") == [:normal, :normal]
    expect firm.ann.send(Server.home.show()) is :branch(leeds) and leeds.unexplained.is_empty()

    tab = firm.rae.open_tab("/")
    expect tab.has_text(css("main"), "Corrected after a flag")
    expect tab.texts(css(".corrected small"))
      == ["Corrected from £900 to £499 by ann on Mar 1, 2027, 10:00 AM"]
    expect not tab.is_visible("Nothing is waiting for you.")
    tab.click("Refunds at Leeds, November 2026")
    expect tab.address() == "/branches/{firm.leeds}/returns/2026-11"
  })
}

test "a correction to a covered figure is listed, even once its explanation is withdrawn"
    with scenarios {
  play(() => {
    firm = new_firm()
    firm.explain(proposal(firm.refunds, range(600, 700), "2026-11", "2026-11"))
    firm.accept(1)
    file_900(firm)
    firm.file("2026-11", 20_000, 700)
    expect firm.standings("2026-11") == [:normal, :covered]
    expect changes_listed(firm) == ["£900 to £700"]
    firm.ann.send(Server.explanations.withdraw(firm.leeds, 2))
    expect changes_listed(firm) == ["£900 to £700"]
  })
}

test "a correction that clears no flag isn't listed, even if its figure passes later"
    with scenarios {
  play(() => {
    firm = new_firm()
    firm.explain(proposal(firm.refunds, range(600, 700), "2027-01", "2027-01"))
    firm.accept(1)
    for refunds in [100, 200] { firm.file("2026-12", 20_000, Number(refunds)) }
    for refunds in [650, 400] { firm.file("2027-01", 20_000, Number(refunds)) }
    file_900(firm)
    firm.file("2026-11", 20_000, 950)
    firm.file("2026-11", 21_000, 950)
    expect listed(firm).is_empty()
    firm.accept(2)
    expect listed(firm).is_empty()
  })
}

test "each correction stays listed, whatever happens to its figure, range, line or branch"
    with scenarios {
  play(() => {
    firm = new_firm()
    file_900(firm)
    for refunds in [400, 900, 450] { firm.file("2026-11", 20_000, Number(refunds)) }
    expect changes_listed(firm) == ["£900 to £400", "£900 to £450"]

    firm.set_normal_refunds("2026-11", range(0, 1_000))
    firm.office.send(Server.lines.set_retired(firm.seen_refunds(), true))
    was = firm.office.send(Server.branches.list())[0].details
    closing = Edit.of(was, Branch { ..was, last_month: was.first_month })
    _ = firm.office.send(Server.branches.update(firm.leeds, closing))
    kill()
    start([])
    expect changes_listed(firm) == ["£900 to £400", "£900 to £450"]
  })
}
