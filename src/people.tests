import test_tabs { css, open_tab }
import server/scenarios { TestClient, anonymous, checkpoint }
import ../share/amounts { range }
import ../share/months { month }
import ./account { mailed_code, signed_in }
import ./main { play }
import ./people
import ./reset
import ./roles { Role }
import ./branches
import ./home
import ./lines

// Returns someone whom the admin has invited, and their account's id.
pub fn invited(name: Str, role: Role = :manager, branch_id: Text? = none) -> (TestClient, Text) {
  (admin, since) = (signed_in("admin"), checkpoint())
  admin.send(Server.people.invite(name, "{name}@example.com", Job { role, branch_id }))
  anonymous().send(Server.reset.set_password(mailed_code(name, since), "a-password"))
  (signed_in(name), id_of(admin, name))
}

fn id_of(staff: TestClient, name: Str) -> Text {
  everyone = staff.send(Server.people.list())
  copy (everyone.first_where(it => it.email == "{name}@example.com") else panic("not listed")).id
}

test "head office invites a colleague, demotes them, and disables them" with scenarios, test_tabs {
  play(() => {
    (office, since) = (signed_in("admin").open_tab("/set-up/people"), checkpoint())
    office.click("Invite someone")
    office.type("Their name", "ann")
    office.type("Their email", "ann@example.com")
    office.type("Their role", "Head office")
    office.click("Invite")
    anonymous().send(Server.reset.set_password(mailed_code("ann", since), "a-password"))

    ann = signed_in("ann")
    expect ann.send(Server.people.list()).size == 2
    office.click("Change ann@example.com")
    office.click("Change role or branch")
    office.type("Their role", "Reviewer")
    office.click("Save")
    expect ann.send(Server.people.list()) fails e and e.kind is :forbidden
    office.click("Change ann@example.com")
    office.click("Disable")
    expect ann.send(Server.people.list()) fails e and e.kind is :signed_out
  })
}

test "a reviewer can't invite anyone, or change an account" with scenarios {
  play(() => {
    ((rae, rae_id), (_, ann_id)) = (invited("rae", :reviewer), invited("ann"))
    expect rae.send(Server.people.invite("cy", "cy@example.com", Job { role: :manager })) fails e
      and e.kind is :forbidden
    expect rae.send(Server.people.set_disabled(ann_id, true)) fails e and e.kind is :forbidden
    promotion = Edit.of(Job { role: :reviewer }, Job { role: :head_office })
    expect rae.send(Server.people.set_job(rae_id, promotion)) fails e and e.kind is :forbidden
  })
}

test "an admin can disable another, even the first, but not themselves" with scenarios {
  play(() => {
    ((ann, ann_id), first) = (invited("ann", :head_office), signed_in("admin"))
    ann.send(Server.people.set_disabled(id_of(ann, "admin"), true))
    expect first.send(Server.people.list()) fails e and e.kind is :signed_out
    expect ann.send(Server.people.set_disabled(ann_id, true)) fails e and e.kind is :forbidden
  })
}

test "a manager is invited to a branch, is moved, and loses it on promotion"
    with scenarios, test_tabs {
  play(() => {
    office = signed_in("admin")
    for name in ["Leeds", "York"] { _ = office.send(Server.branches.add(name, month("2027-01"))) }
    tab = office.open_tab("/set-up/people")
    tab.click("Invite someone")
    tab.type("Their name", "Ann")
    tab.type("Their email", "ann@example.com")
    tab.type("Their branch", "Leeds")
    tab.click("Invite")
    expect tab.texts(css("tbody td"))[..5]
      == ["Ann", "ann@example.com", "Branch manager", "Leeds", "Invited"]

    for (field, choice, branch) in [
      ("Their branch", "York", "York"), ("Their role", "Reviewer", "All"),
    ] {
      tab.click("Change ann@example.com")
      tab.click("Change role or branch")
      tab.type(field, choice)
      tab.click("Save")
      expect tab.texts(css("tbody td"))[3] == branch
    }

    expect office.send(Server.people.list()).all(person => person.job.branch_id is none)
  })
}

test "withdrawing an invitation ends its link, and frees its address and its post"
    with scenarios, test_tabs {
  play(() => {
    (office, since) = (signed_in("admin"), checkpoint())
    _ = office.send(Server.lines.add("Wages", :pounds, range(1, 2)))
    branch_id = office.send(Server.branches.add("Leeds", month("2027-01")))
    office.send(Server.people.invite("Ann", "ann@example.com", Job { role: :manager, branch_id }))
    code = mailed_code("ann", since)
    expect office.send(Server.home.show()) is :review(_)

    tab = office.open_tab("/set-up/people")
    tab.click("Change ann@example.com")
    tab.click("Withdraw the invitation")
    expect office.send(Server.people.list()).map(person => person.email) == ["admin@example.com"]
    expect office.send(Server.home.show()) is :setting_up(progress) and not progress.has_managers
    expect anonymous().send(Server.reset.set_password(code, "a-password")) fails e
      and e.kind is :invalid

    // A new invitation brings back neither the old link nor the old branch.
    (ann, _) = invited("ann")
    expect anonymous().send(Server.reset.set_password(code, "another-password")) fails e
      and e.kind is :invalid
    expect ann.send(Server.home.show()) is :no_branch
  })
}

test "only head office withdraws an invitation, and only until it's accepted" with scenarios {
  play(() => {
    (office, (rae, rae_id)) = (signed_in("admin"), invited("rae", :reviewer))
    office.send(Server.people.invite("cy", "cy@example.com", Job { role: :manager }))
    everyone = office.send(Server.people.list())
    expect rae.send(Server.people.withdraw(id_of(office, "cy"))) fails e and e.kind is :forbidden
    expect office.send(Server.people.withdraw(rae_id)) fails e
      and e.message == "That account may be in use, so it can't be withdrawn."
    expect office.send(Server.people.list()) == everyone
    expect rae.send(Server.account.me()).name == "rae"
  })
}

// Invites someone to head office, and returns the code in their link.
fn invitation(sender: TestClient, name: Str) -> Text {
  since = checkpoint()
  sender.send(Server.people.invite(name, "{name}@example.com", Job { role: :head_office }))
  mailed_code(name, since)
}

fn joins(code: Str) -> Bool {
  anonymous().post_call(Server.reset.set_password(code, "a-password")).status() == 200
}

test "a leaver can't come back by an invitation that they sent" with scenarios, test_tabs {
  play(() => {
    (office, (hal, hal_id)) = (signed_in("admin"), invited("hal", :head_office))
    (for_al, for_bo, _) = (invitation(hal, "al"), invitation(hal, "bo"), invitation(hal, "cy"))
    expect joins(for_al)
    for_cy = invitation(office, "cy")
    for is_disabled in [true, false] {
      office.send(Server.people.set_disabled(hal_id, is_disabled))
      expect not joins(for_bo)
      expect office.send(Server.people.list()).map(it => it.name).sorted()
        == ["Head office", "al", "cy", "hal"]
    }

    expect joins(for_cy)
    expect signed_in("al").send(Server.account.me()).role == :head_office
  })
}
