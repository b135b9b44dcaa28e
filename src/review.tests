import calls
import tasks
import test_tabs { css }
import server/scenarios { anonymous }
import ../share/amounts { range }
import ./firm { Firm, file_as, first_page, new_firm, proposal }
import ./main { play }
import ./people { Job, invited, move }
import ./roles { Role }
import ./summaries

test "a manager can't accept or return an explanation, and nor can a stranger" with scenarios {
  play(() => {
    firm = new_firm()
    firm.explain(firm.refit())
    for (caller, status) in [(anonymous(), 401), (firm.ann, 403), (firm.bo, 403)] {
      expect caller.post_call(Server.review.accept(firm.leeds, 1)).status() == status
      expect caller.post_call(Server.review.send_back(firm.leeds, 1, "No")).status() == status
    }

    expect firm.stages() == [:waiting]
  })
}

test "a manager who is promoted can't accept what they wrote, but a colleague can" with scenarios {
  play(() => {
    firm = new_firm()
    firm.explain(firm.refit())
    move("ann", Job { role: :reviewer })
    expect firm.ann.send(Server.review.accept(firm.leeds, 1)) fails e
      and e.message
        == "You've filed or explained figures for this branch, so a colleague has to review it."
    firm.office.send(Server.review.accept(firm.leeds, 1))
    expect firm.stages() == [:in_force]
  })
}

test "a promoted manager reviews nothing of their old branch's, though a colleague revised it"
    with scenarios {
  role: Role = each(:reviewer, :head_office)
  play(() => {
    firm = new_firm()
    (cy, _) = invited("cy", :manager, firm.leeds)
    firm.file("2026-11", 25_000, 900, [
      proposal(firm.refunds, range(800, 1_000), "2026-11", "2026-11"),
      firm.refit(),
    ])
    revised = proposal(firm.refunds, range(800, 1_001), "2026-11", "2026-11")
    expect cy.send(Server.explanations.send(firm.leeds, 2, revised)) == 3
    file_as(cy, firm.leeds, "2026-11", firm.sheet(20_000, 900), [])
    firm.file_york("2026-11", 25_000, 0, [firm.refit()])
    move("ann", Job { role })

    expect firm.ann.post_call(Server.review.accept(firm.leeds, 3)).status() == 403
    expect firm.ann.post_call(Server.review.send_back(firm.leeds, 3, "No")).status() == 403
    expect firm.ann.post_call(Server.review.mark_seen(firm.leeds, 2, firm.wages)).status() == 403
    firm.ann.send(Server.review.accept(firm.york, 1))
    firm.accept(3)
    firm.rae.send(Server.review.mark_seen(firm.leeds, 2, firm.wages))
  })
}

type Part = nothing | filed | corrected | explained | withdrew

test "any filing or explanation bars its author, and just being the manager doesn't"
    with scenarios, test_tabs {
  part = Part.all[each(0..5)]
  play(() => {
    firm = new_firm()
    (cy, _) = invited("cy", :manager, firm.leeds)
    firm.file("2026-11", 25_000, 0, [firm.refit()])
    firm.file("2026-11", 20_000, 0)
    planned = proposal(firm.refunds, range(0, 900), "2027-05", "2027-05")
    match part {
      :nothing => {}
      :filed => file_as(cy, firm.leeds, "2026-12", firm.sheet(20_000, 0), [])
      :corrected => file_as(cy, firm.leeds, "2026-11", firm.sheet(20_000, 1), [])
      :explained => {
        firm.ann.send(
          Server.explanations.withdraw(
            firm.leeds,
            cy.send(Server.explanations.send(firm.leeds, none, planned)),
          )
        )
      }
      :withdrew => {
        firm.explain(planned)
        cy.send(Server.explanations.withdraw(firm.leeds, 2))
      }
    }

    // Ann's filings then replace any of Cy's.
    for in_month in ["2026-11", "2026-12"] { firm.file(in_month, 21_000, 0) }
    move("cy", Job { role: :reviewer })
    is_barred = part is :filed | :corrected | :explained
    sentence = "You've filed or explained figures for Leeds, so a colleague has to review this."
    for (address, item_count) in [("/", 2), ("/branches/{firm.leeds}/explanations/1", 1)] {
      tab = cy.open_tab(address)
      expect tab.count(css("p", text: sentence)) == if is_barred { item_count } else { 0 }
      expect tab.count(css("main button")) == if is_barred { 0 } else { item_count + 1 }
    }

    expect not firm.ann.open_tab("/branches/{firm.leeds}/explanations/1").is_visible(sentence)
    status = if is_barred { 403 } else { 200 }
    expect cy.post_call(Server.review.accept(firm.leeds, 1)).status() == status
    expect cy.post_call(Server.review.mark_seen(firm.leeds, 2, firm.wages)).status() == status
  })
}

test "a decision stands if its reviewer later files for that branch" with scenarios {
  play(() => {
    firm = new_firm()
    (cy, _) = invited("cy", :reviewer)
    firm.explain(firm.refit())
    cy.send(Server.review.accept(firm.leeds, 1))
    move("cy", Job { role: :manager, branch_id: firm.leeds })
    file_as(cy, firm.leeds, "2026-11", firm.sheet(25_000, 0), [])
    expect firm.standings("2026-11") == [:covered, :normal]
  })
}

test "wider terms wait for a review of their own, and the agreed ones stand" with scenarios {
  play(() => {
    firm = new_firm()
    firm.explain(firm.refit())
    firm.accept(1)
    expect firm.explain(firm.refit(), follows: 1) fails e and e.message.contains("already covers")
    expect firm.ann.send(Server.explanations.withdraw(firm.leeds, 1)) fails e
      and e.message == "rae has already accepted that explanation."

    firm.explain(proposal(firm.wages, range(24_000, 30_000), "2026-11", "2027-06"), follows: 1)
    expect firm.stages() == [:in_force, :waiting]
    expect first_page(firm.ann)[1].terms == firm.refit().terms
  })
}

test "a reviewer whose screen is out of date can't accept a revision unread" with scenarios {
  play(() => {
    firm = new_firm()
    firm.explain(firm.refit())
    firm.explain(proposal(firm.wages, range(0, 99_000), "2026-11", "2027-01"), follows: 1)
    expect firm.accept(1) fails e and e.message == "ann has already withdrawn that explanation."
    expect firm.stages() == [:withdrawn, :waiting]
  })
}

test "when three people decide at once, just one decision stands" with scenarios {
  simulate(only: [], () => play(() => {
    firm = new_firm()
    firm.explain(firm.refit())
    attempts = [
      firm.rae.new_call(Server.review.accept(firm.leeds, 1)),
      firm.office.new_call(Server.review.send_back(firm.leeds, 1, "Too vague")),
      firm.ann.new_call(Server.explanations.withdraw(firm.leeds, 1)),
    ]

    replies = tasks.map_index(attempts.size, i => attempts[i].send())
    expect replies.count(reply => reply.contains("has already")) == 2
    winner = replies.find_where(reply => reply.status() < 300) else panic("nobody's stood")
    stages: List<summaries.Stage> = [:in_force, :returned, :withdrawn]
    expect firm.stages() == [stages[winner]]
  }))
}
