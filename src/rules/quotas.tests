// state.tests has each limit's edge, and test/flood.py has the largest explanations.
import server/scenarios
import ../../share/amounts { range }
import ../../share/months { month }
import ../account { signed_in }
import ../branches
import ../explanations
import ../filing { Sheet, SheetRow }
import ../firm { file_as, proposal }
import ../home
import ../lines
import ../main { play }
import ../people { invited }
import ../review

test "a new branch can catch up with every figure odd, and a review makes room for more"
    with scenarios {
  set_time_limit(5m)
  play(() => {
    office = signed_in("admin")
    hull = office.send(Server.branches.add("Hull", month("2025-03")))
    ids = List.filled_by(20, i => office.send(Server.lines.add("Line {i}", :pounds, range(0, 1))))
    (cy, _) = invited("cy", :manager, hull)
    sheet = Sheet { rows: ids.map(line_id => SheetRow { line_id, amount: 2 }) }
    for due in month("2025-03").through(month("2027-03")) {
      file_as(cy, hull, "{due}", sheet, ids.map(id => proposal(id, range(2, 2), "{due}", "{due}")))
    }

    expect office.send(Server.home.show()) is :review(queue) and queue.waiting.size == 500
    another = proposal(ids[0], range(2, 2), "2027-04", "2027-04")
    expect cy.send(Server.explanations.send(hull, none, another)) fails e
      and e.kind is :invalid
      and e.message.starts_with("A branch can have up to {max_rows} explanations")
    office.send(Server.review.accept(hull, 1))
    expect cy.send(Server.explanations.send(hull, none, another)) == 501
  })
}
