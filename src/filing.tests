import tasks
import server/scenarios { anonymous, move_clock, power_loss, start }
import ../share/amounts { range }
import ../share/months { month }
import ./branches
import ./firm { file_as, new_firm, proposal }
import ./main { play }
import ./people { invited }
import ./returns

test "a figure that's explained once passes quietly, until the explanation runs out"
    with scenarios {
  play(() => {
    firm = new_firm()
    firm.file("2026-11", 25_000, 100, [firm.refit()])
    expect firm.standings("2026-11") == [:in_review, :normal]
    firm.accept(1)
    firm.file("2027-01", 26_000, 500)
    power_loss()
    start([])
    expect firm.standings("2026-11") == [:covered, :normal]
    expect firm.standings("2027-01") == [:covered, :normal]
    expect firm.stages() == [:run_out]

    expect firm.file("2026-12", 26_000.01, 0) fails e and e.message.starts_with("Give a reason")
    expect firm.file("2027-02", 25_000, 0) fails e
      and e.message
        == "Give a reason for Wages of £25,000 in February 2027, which is outside the normal range."
  })
}

test "one branch's explanation doesn't cover another branch, or another line" with scenarios {
  play(() => {
    firm = new_firm()
    firm.explain(firm.refit())
    firm.accept(1)
    expect firm.file_york("2026-11", 25_000, 0) fails e and e.message.contains("reason for Wages")
    expect firm.file("2026-11", 25_000, 25_000) fails e and e.message.contains("reason for Refunds")
  })
}

test "nothing is saved unless each reason's terms include its figure" with scenarios {
  play(() => {
    firm = new_firm()
    too_low = proposal(firm.refunds, range(600, 899), "2026-11", "2026-11")
    too_late = proposal(firm.refunds, range(600, 900), "2026-12", "2026-12")
    for asked in [too_low, too_late] {
      expect firm.file("2026-11", 25_000, 900, [firm.refit(), copy asked]) fails e
        and e.message
          == "The range and months to expect have to include Refunds of £900 in November 2026."
    }

    expect firm.stages().is_empty()
    expect firm.standings("2026-11") fails e and e.kind is :not_found
  })
}

test "a reason can't be taken away while a figure needs it" with scenarios {
  play(() => {
    firm = new_firm()
    firm.file("2026-11", 25_000, 0, [firm.refit()])
    refusal = "That would leave Wages of £25,000 in November 2026 without a reason."
    later = proposal(firm.wages, range(24_000, 26_000), "2026-12", "2027-01")
    expect firm.explain(later, follows: 1) fails e and e.message == refusal
    expect firm.ann.send(Server.explanations.withdraw(firm.leeds, 1)) fails e
      and e.message == refusal

    firm.file("2026-11", 20_500, 0)
    firm.ann.send(Server.explanations.withdraw(firm.leeds, 1))
    expect firm.stages() == [:withdrawn]
  })
}

test "a new normal range judges the returns from its month on, and leaves earlier ones"
    with scenarios {
  play(() => {
    firm = new_firm()
    for filed in ["2026-11", "2026-12"] { firm.file(filed, 21_000, 0) }
    firm.set_normal_wages("2026-12", range(0, 20_000))
    expect firm.standings("2026-11") == [:normal, :normal]
    expect firm.standings("2026-12") == [:needs_reason, :normal]
  })
}

test "a retired line stays on the returns that had it" with scenarios {
  play(() => {
    firm = new_firm()
    firm.file("2026-11", 21_000, 0)
    firm.retire(firm.refunds)
    expect firm.ann.send(Server.returns.form_for(firm.leeds, month("2026-11"))).prompts.size == 2
    expect firm.ann.send(Server.returns.form_for(firm.leeds, month("2026-12"))).prompts.size == 1
  })
}

test "a return is refused from anyone else, for the wrong month, or with a line missing"
    with scenarios {
  play(() => {
    firm = new_firm()
    (blank, full) = (firm.sheet(none, none), firm.sheet(20_000, 0))
    for (caller, status) in [(anonymous(), 401), (firm.bo, 404), (firm.office, 403)] {
      call = Server.filing.file(firm.leeds, month("2027-01"), Edit.of(blank, full), [])
      expect caller.post_call(call).status() == status
    }

    for (in_month, sheet, message) in [
      ("2027-04", copy full, "April 2027 hasn't begun yet."),
      ("2026-10", copy full, "Leeds has no return to file for October 2026."),
      ("2027-03", firm.sheet(20_000, none), "Enter a figure on every line."),
      ("2027-03", Sheet { rows: [full.rows[0]] }, "Those aren't the lines of this return."),
    ] {
      call = Server.filing.file(firm.leeds, month(in_month), Edit.of(blank, sheet), [])
      expect firm.ann.send(call) fails e and e.message == message
    }
  })
}

test "if a return is filed twice at once, neither overwrites the other unseen" with scenarios {
  simulate(only: [], () => play(() => {
    firm = new_firm()
    sheets = [firm.sheet(20_000, 0), firm.sheet(21_000, 0)]
    replies = tasks.map_index(2, i => {
      change = Edit.of(firm.sheet(none, none), sheets[i])
      firm.ann.post_call(Server.filing.file(firm.leeds, month("2027-01"), change, []))
    })

    expect replies.count(reply => reply.contains("changed since you saw it")) == 1
    expect firm.ann.send(Server.returns.show(firm.leeds, month("2027-01"))).versions.size == 1
  }))
}

test "a figure isn't filed on a reason that a colleague is withdrawing" with scenarios {
  simulate(only: [], () => play(() => {
    firm = new_firm()
    (cy, _) = invited("cy", :manager, firm.leeds)
    firm.explain(firm.refit())
    change = Edit.of(firm.sheet(none, none), firm.sheet(25_000, 0))
    attempts = [
      firm.ann.new_call(Server.filing.file(firm.leeds, month("2027-01"), change, [])),
      cy.new_call(Server.explanations.withdraw(firm.leeds, 1)),
    ]

    replies = tasks.map_index(attempts.size, i => attempts[i].send())
    is_filed = replies[0].status() == 200
    expect replies[0].contains("Give a reason") == (not is_filed)
    expect replies[1].contains("without a reason") == is_filed
    expect firm.stages() == [if is_filed { :waiting } else { :withdrawn }]
  }))
}

test "a return that's over ten years old can still be filed and explained" with scenarios {
  play(() => {
    firm = new_firm()
    hull = firm.office.send(Server.branches.add("Hull", month("2017-03")))
    move_clock(24h * 31)
    (cy, _) = invited("cy", :manager, hull)
    file_as(cy, hull, "2017-03", firm.sheet(25_000, 0), [
      proposal(firm.wages, range(0, 99_000), "2017-03", "2017-03"),
    ])
    revised = proposal(firm.wages, range(0, 25_000), "2017-03", "2017-03")
    expect cy.send(Server.explanations.send(hull, 1, revised)) == 2

    too_early = proposal(firm.wages, range(0, 25_000), "2017-02", "2017-02")
    expect cy.send(Server.explanations.send(hull, none, too_early)) fails e
      and e.message == "Choose a month within ten years of this one."
  })
}
