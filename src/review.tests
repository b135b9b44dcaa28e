import calls
import tasks
import server/scenarios { anonymous }
import ../share/amounts { range }
import ./firm { new_firm, proposal }
import ./main { play }
import ./people { Job }
import ./summaries

test "a manager can't accept or return an explanation, and nor can a stranger" with scenarios {
  play(() => {
    firm = new_firm()
    firm.explain(firm.refit())
    for (caller, status) in [(anonymous(), 401), (firm.ann, 403), (firm.bo, 403)] {
      expect caller.post_call(Server.review.accept(firm.leeds, 1)).status() == status
      expect caller.post_call(Server.review.send_back(firm.leeds, 1, "No")).status() == status
    }

    expect firm.stages() == [:waiting]
  })
}

test "a manager who is promoted can't accept what they wrote, but a colleague can" with scenarios {
  play(() => {
    firm = new_firm()
    firm.explain(firm.refit())
    promotion =
      calls.Edit.of(Job { role: :manager, branch_id: firm.leeds }, Job { role: :reviewer })
    _ = firm.office.send(Server.people.set_job(firm.ann_id, promotion))
    expect firm.ann.send(Server.review.accept(firm.leeds, 1)) fails e
      and e.message == "You wrote this explanation, so someone else has to review it."
    firm.office.send(Server.review.accept(firm.leeds, 1))
    expect firm.stages() == [:in_force]
  })
}

test "wider terms wait for a review of their own, and the agreed ones stand" with scenarios {
  play(() => {
    firm = new_firm()
    firm.explain(firm.refit())
    firm.accept(1)
    expect firm.explain(firm.refit(), follows: 1) fails e and e.message.contains("already covers")
    expect firm.ann.send(Server.explanations.withdraw(firm.leeds, 1)) fails e
      and e.message == "rae has already accepted that explanation."

    firm.explain(proposal(firm.wages, range(24_000, 30_000), "2026-11", "2027-06"), follows: 1)
    expect firm.stages() == [:in_force, :waiting]
    expect firm.ann.send(Server.explanations.list())[1].terms == firm.refit().terms
  })
}

test "a reviewer whose screen is out of date can't accept a revision unread" with scenarios {
  play(() => {
    firm = new_firm()
    firm.explain(firm.refit())
    firm.explain(proposal(firm.wages, range(0, 99_000), "2026-11", "2027-01"), follows: 1)
    expect firm.accept(1) fails e and e.message == "ann has already withdrawn that explanation."
    expect firm.stages() == [:withdrawn, :waiting]
  })
}

test "when three people decide at once, just one decision stands" with scenarios {
  simulate(only: [], () => play(() => {
    firm = new_firm()
    firm.explain(firm.refit())
    attempts = [
      firm.rae.new_call(Server.review.accept(firm.leeds, 1)),
      firm.office.new_call(Server.review.send_back(firm.leeds, 1, "Too vague")),
      firm.ann.new_call(Server.explanations.withdraw(firm.leeds, 1)),
    ]

    replies = tasks.map_index(attempts.size, i => attempts[i].send())
    expect replies.count(reply => reply.contains("has already")) == 2
    winner = replies.find_where(reply => reply.status() < 300) else panic("nobody's stood")
    stages: List<summaries.Stage> = [:in_force, :returned, :withdrawn]
    expect firm.stages() == [stages[winner]]
  }))
}
