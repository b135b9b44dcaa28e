import test_tabs { css }
import server/scenarios { anonymous, kill, start, wait }
import ../share/amounts { range }
import ./firm { first_page, new_firm, proposal }
import ./main { play }

test "only a branch's manager sends and withdraws its explanations" with scenarios {
  play(() => {
    firm = new_firm()
    firm.explain(firm.refit())
    sending = Server.explanations.send(firm.leeds, 1, firm.refit())
    withdrawing = Server.explanations.withdraw(firm.leeds, 1)
    for (caller, status) in [
      (anonymous(), 401),
      (firm.bo, 404),
      (firm.rae, 403),
      (firm.office, 403),
    ] {
      expect caller.post_call(sending).status() == status
      expect caller.post_call(withdrawing).status() == status
    }

    expect first_page(firm.bo).is_empty()
    firm.ann.send(withdrawing)
    expect firm.stages() == [:withdrawn]
  })
}

test "a revision takes a waiting explanation's place, but only once" with scenarios {
  play(() => {
    firm = new_firm()
    firm.explain(firm.refit())
    firm.explain(Proposal { ..firm.refit(), reason: "Night work for the refit" }, follows: 1)
    expect firm.explain(proposal(firm.wages, range(1, 2), "2026-11", "2026-11"), follows: 1) fails e
      and e.message == "ann has already withdrawn that explanation."
    expect firm.explain(
      proposal(firm.refunds, range(1, 2), "2026-11", "2026-11"),
      follows: 2,
    ) fails e and e.message == "That explanation is about another line."
    expect firm.stages() == [:withdrawn, :waiting]
  })
}

test "an explanation isn't sent twice, even across a restart" with scenarios {
  play(() => {
    firm = new_firm()
    same_call = firm.ann.with_header("idempotency-key", "k1")
    expect same_call.send(Server.explanations.send(firm.leeds, none, firm.refit())) == 1
    kill()
    start([])
    expect same_call.send(Server.explanations.send(firm.leeds, none, firm.refit())) == 1
    expect firm.explain(firm.refit()) fails e and e.message.contains("already waiting for review")
    expect firm.stages() == [:waiting]
  })
}

test "an explanation needs a real line and a likely month" with scenarios {
  play(() => {
    firm = new_firm()
    expect firm.explain(Proposal { ..firm.refit(), line_id: "tips" }) fails e
      and e.message == "There's no such line."
    expect firm.explain(proposal(firm.wages, range(1, 2), "9999-12", "9999-12")) fails e
      and e.message == "Choose a month within ten years of this one."
  })
}

test "the list has a manager's own explanations, and all of them for a reviewer"
    with scenarios, test_tabs {
  play(() => {
    firm = new_firm()
    firm.explain(proposal(firm.refunds, range(500, 900), "2027-04", "2027-06", "A recall"))
    firm.accept(1)
    wait(1m)
    firm.file_york("2026-11", 25_000, 0, [firm.refit()])

    expect firm.ann.open_tab("/explanations").texts(css("tbody td"))
      == ["Refunds", "A recall", "£500 to £900", "Apr 2027 to Jun 2027", "Starts later"]
    tab = firm.rae.open_tab("/explanations")
    expect tab.texts(css("tbody td")) == [
      "Wages", "York", "Refit", "£24,000 to £26,000", "Nov 2026 to Jan 2027", "Waiting for review",
      "Refunds", "Leeds", "A recall", "£500 to £900", "Apr 2027 to Jun 2027", "Starts later",
    ]
    tab.click("Wages")
    expect tab.is_visible("Accept Wages at York")
  })
}

test "an explanation is in force from its first month until its last has ended" with scenarios {
  play(() => {
    firm = new_firm()
    firm.file("2027-03", 20_000, 700, [proposal(firm.refunds, range(0, 700), "2027-03", "2027-03")])
    firm.accept(1)
    expect firm.stages() == [:in_force]
    scenarios.move_clock(24h * 31)
    expect first_page(account.signed_in("ann"))[0].stage == :run_out
  })
}
