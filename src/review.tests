import calls
import tasks
import server/scenarios { anonymous }
import ../share/amounts { range }
import ./firm { Firm, file_as, new_firm, proposal }
import ./main { play }
import ./people { Job, invited }
import ./roles { Role }
import ./summaries

test "a manager can't accept or return an explanation, and nor can a stranger" with scenarios {
  play(() => {
    firm = new_firm()
    firm.explain(firm.refit())
    for (caller, status) in [(anonymous(), 401), (firm.ann, 403), (firm.bo, 403)] {
      expect caller.post_call(Server.review.accept(firm.leeds, 1)).status() == status
      expect caller.post_call(Server.review.send_back(firm.leeds, 1, "No")).status() == status
    }

    expect firm.stages() == [:waiting]
  })
}

test "a manager who is promoted can't accept what they wrote, but a colleague can" with scenarios {
  play(() => {
    firm = new_firm()
    firm.explain(firm.refit())
    promote(firm, firm.ann_id, :reviewer)
    expect firm.ann.send(Server.review.accept(firm.leeds, 1)) fails e
      and e.message == "You wrote this explanation, so someone else has to review it."
    firm.office.send(Server.review.accept(firm.leeds, 1))
    expect firm.stages() == [:in_force]
  })
}

fn promote(firm: Firm, id: Str, role: Role) {
  promotion = calls.Edit.of(Job { role: :manager, branch_id: firm.leeds }, Job { role })
  _ = firm.office.send(Server.people.set_job(id, promotion))
}

test "a promoted manager reviews nothing of their old branch's, though a colleague revised it"
    with scenarios {
  role: Role = each(:reviewer, :head_office)
  play(() => {
    firm = new_firm()
    (cy, _) = invited("cy", :manager, firm.leeds)
    firm.file("2026-11", 25_000, 900, [
      proposal(firm.refunds, range(800, 1_000), "2026-11", "2026-11"),
      firm.refit(),
    ])
    revised = proposal(firm.refunds, range(800, 1_001), "2026-11", "2026-11")
    expect cy.send(Server.explanations.send(firm.leeds, 2, revised)) == 3
    file_as(cy, firm.leeds, "2026-11", firm.sheet(20_000, 900), [])
    firm.file_york("2026-11", 25_000, 0, [firm.refit()])
    promote(firm, firm.ann_id, role)

    expect firm.ann.post_call(Server.review.accept(firm.leeds, 3)).status() == 403
    expect firm.ann.post_call(Server.review.send_back(firm.leeds, 3, "No")).status() == 403
    expect firm.ann.post_call(Server.review.mark_seen(firm.leeds, 2, firm.wages)).status() == 403
    firm.ann.send(Server.review.accept(firm.york, 1))
    firm.accept(3)
    firm.rae.send(Server.review.mark_seen(firm.leeds, 2, firm.wages))
  })
}

test "wider terms wait for a review of their own, and the agreed ones stand" with scenarios {
  play(() => {
    firm = new_firm()
    firm.explain(firm.refit())
    firm.accept(1)
    expect firm.explain(firm.refit(), follows: 1) fails e and e.message.contains("already covers")
    expect firm.ann.send(Server.explanations.withdraw(firm.leeds, 1)) fails e
      and e.message == "rae has already accepted that explanation."

    firm.explain(proposal(firm.wages, range(24_000, 30_000), "2026-11", "2027-06"), follows: 1)
    expect firm.stages() == [:in_force, :waiting]
    expect firm.ann.send(Server.explanations.list())[1].terms == firm.refit().terms
  })
}

test "a reviewer whose screen is out of date can't accept a revision unread" with scenarios {
  play(() => {
    firm = new_firm()
    firm.explain(firm.refit())
    firm.explain(proposal(firm.wages, range(0, 99_000), "2026-11", "2027-01"), follows: 1)
    expect firm.accept(1) fails e and e.message == "ann has already withdrawn that explanation."
    expect firm.stages() == [:withdrawn, :waiting]
  })
}

test "when three people decide at once, just one decision stands" with scenarios {
  simulate(only: [], () => play(() => {
    firm = new_firm()
    firm.explain(firm.refit())
    attempts = [
      firm.rae.new_call(Server.review.accept(firm.leeds, 1)),
      firm.office.new_call(Server.review.send_back(firm.leeds, 1, "Too vague")),
      firm.ann.new_call(Server.explanations.withdraw(firm.leeds, 1)),
    ]

    replies = tasks.map_index(attempts.size, i => attempts[i].send())
    expect replies.count(reply => reply.contains("has already")) == 2
    winner = replies.find_where(reply => reply.status() < 300) else panic("nobody's stood")
    stages: List<summaries.Stage> = [:in_force, :returned, :withdrawn]
    expect firm.stages() == [stages[winner]]
  }))
}
