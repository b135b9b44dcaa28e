import calls { Edit, Seen }
import server/access_test { Customer }
import server/request_search
import server/scenarios { anonymous }
import server/two_worlds
import ../share/amounts { range }
import ../share/months { month }
import ../share/own_ranges { Setting, period }
import ./account { signed_in }
import ./filing { Sheet, SheetRow }
import ./firm { change_range, file_as, new_firm, proposal, set_ranges }
import ./main { play }
import ./people { Job, invited }
import ./branches
import ./lines
import ./explanations
import ./ranges
import ./records { Effect }
import ./returns
import ./trends

// This fails if a manager can see or change another branch's data, or use what's only for head
// office. It finds each export by itself.
test "each route keeps branches apart" with scenarios {
  set_time_limit(5m)
  access_test.run(play_with_a_line, set_up_branch, [
    :shared("/_calls/account/join"),
    :shared("/_calls/reset/*"),
  ])
}

// The test above lets a `:shared` route send anything. This one plays a scene twice, changing only
// a secret, and fails if any route then sends an outsider something different.
test "only head office can tell what someone's email address is" with scenarios {
  set_time_limit(5m)
  two_worlds.run(play, worlds => {
    (admin, (bo, _)) = (signed_in("admin"), invited("bo"))
    _ = worlds.secretly_either(
      owner: admin,
      outsiders: [bo, anonymous()],
      () => admin.post_call(Server.people.invite("Ann", "ann@example.com", Job { role: :manager })),
      () => admin.post_call(Server.people.invite("Ann", "amy@example.com", Job { role: :manager })),
    )
  })
}

test "a manager can't tell what another branch has filed or explained" with scenarios {
  set_time_limit(10m)
  two_worlds.run(play, worlds => {
    firm = new_firm()
    firm.file_york("2026-11", 25_000, 0, [firm.refit()])
    change = Edit.of(firm.sheet(none, none), firm.sheet(25_000, 0))
    _ = worlds.secretly(
      owner: firm.ann,
      outsiders: [firm.bo, anonymous()],
      () => firm.ann.post_call(Server.filing.file(firm.leeds, month("2026-11"), change, [
        firm.refit(),
      ])),
    )

    // These need several arguments to agree, so the test wouldn't make them up by itself.
    _ = firm.bo.post_call(Server.returns.show(firm.leeds, month("2026-11")))
    _ = firm.bo.post_call(Server.returns.form_for(firm.leeds, month("2026-11")))
    _ = firm.bo.post_call(Server.trends.history(firm.leeds, firm.wages))
    _ = firm.bo.post_call(Server.filing.file(firm.leeds, month("2026-11"), change, []))
    _ = firm.bo.post_call(Server.explanations.send(firm.leeds, 1, firm.refit()))
    _ = firm.bo.post_call(Server.explanations.withdraw(firm.leeds, 1))
  })
}

test "a manager can't tell that another branch has its own ranges" with scenarios {
  set_time_limit(10m)
  two_worlds.run(play, worlds => {
    firm = new_firm()
    firm.file("2026-11", 25_000, 0, [firm.refit()])
    firm.file_york("2026-11", 25_000, 0, [firm.refit()])
    told = Effect { newly_flagged: 0, cleared: 1 }
    own = Setting { line_id: firm.wages, range: range(24_000, 33_000) }
    call = Server.ranges.set(firm.leeds, Seen.of(0), period("2026-11"), [copy own], told)
    _ = worlds.secretly(
      owner: firm.office,
      outsiders: [firm.bo, anonymous()],
      () => firm.office.post_call(call),
    )

    for branch_id in [firm.york, firm.leeds] {
      _ = firm.bo.post_call(Server.returns.show(branch_id, month("2026-11")))
      _ = firm.bo.post_call(Server.returns.form_for(branch_id, month("2026-11")))
      _ = firm.bo.post_call(Server.trends.history(branch_id, firm.wages))
      _ = firm.bo.post_call(
        Server.ranges.set(branch_id, Seen.of(0), period("2026-11"), [copy own], told)
      )
    }
  })
}

test "no request breaks a rule or panics" (seed: request_search.Seed) with scenarios {
  set_time_limit(10m)
  request_search.run(play_with_a_line, seed, set_up_branch)
}

fn play_with_a_line(scene: fn()) {
  play(() => {
    office = signed_in("admin")
    wages = office.send(Server.lines.add("Wages", :pounds, range(0, 100)))

    // Each branch's set-up then sees the same line.
    change_range(office, wages, "2027-07", range(0, 150))
    scene()
  })
}

// This is called for each of two branches, on one server. If the test can't make an export work, it
// prints a line to add here.
fn set_up_branch(name: Str) -> Customer {
  office = signed_in("admin")
  branch_id = office.send(Server.branches.add("{name} branch", month("2027-01")))
  (manager, _) = invited(name, :manager, branch_id)
  (signed_out, _) = invited("old-{name}", :manager, branch_id)
  expect signed_out.post("/_calls/sign_out", "").status() == 204
  (reviewer, _) = invited("reviewer-{name}", :reviewer)
  (leaver, leaver_id) = invited("left-{name}", :head_office)
  (mover, mover_id) = invited("moved-{name}", :manager, branch_id)
  move = Edit.of(Job { role: :manager, branch_id }, Job { role: :manager })

  // The test may have had head office change the lines by now.
  prompts = manager.send(Server.returns.form_for(branch_id, month("2027-01"))).prompts
  var sheet = Sheet {
    rows: prompts.map(it => SheetRow { line_id: it.line_id, amount: it.normal.low }),
  }

  sheet.rows[0].amount = 250
  line_id = prompts[0].line_id
  asked = proposal(line_id, range(200, 300), "2027-01", "2027-02", "{name} had a refit")
  file_as(manager, branch_id, "2027-01", sheet, [asked])
  sheet.rows[0].amount = prompts[0].normal.low  // This clears a flag.
  file_as(manager, branch_id, "2027-01", sheet, [])
  sheet.rows[0].amount = 260
  file_as(manager, branch_id, "2027-01", sheet, [])
  planned = proposal(line_id, range(400, 500), "2027-05", "2027-06", "{name} will have a sale")
  _ = manager.send(Server.explanations.send(branch_id, none, planned))
  revised = proposal(line_id, range(400, 600), "2027-05", "2027-06", "{name} will have a big sale")
  _ = manager.send(Server.explanations.send(branch_id, 2, revised))
  set_ranges(office, branch_id, "2027-05", "2027-06", [Setting { line_id, range: range(0, 450) }])
  change_range(office, office.send(Server.lines.list())[0].id, "2027-07", range(0, 150))

  Customer {
    people: [manager],
    staff: [copy office, copy reviewer],  // They may see every branch's data.
    staff_only: head_office_routes
      + ["/_calls/review/*", "/_calls/board/*", "/_calls/range_log/*", "/downloads/*"],
    refused: [(signed_out, "/_calls/account/me"), (reviewer, head_office_routes.join(" "))],
    leavers: [
      (leaver, office.new_call(Server.people.set_disabled(leaver_id, true))),
      (mover, office.new_call(Server.people.set_job(mover_id, move))),
    ],
  }
}

const head_office_routes: List<Text> = [
  "/_calls/people/*", "/_calls/branches/*", "/_calls/lines/*", "/_calls/ranges/*",
  "/_calls/suggestions/*",
]
