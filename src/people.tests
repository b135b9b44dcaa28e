import tasks
import test_tabs { css, open_tab }
import server/scenarios { TestClient, anonymous, checkpoint }
import ../share/amounts { range }
import ../share/months { month }
import ./account { mailed_code, signed_in }
import ./main { play }
import ./people
import ./reset
import ./roles { Role }
import ./branches
import ./home
import ./lines

// Returns someone whom the admin has invited, and their account's id.
pub fn invited(name: Str, role: Role = :manager, branch_id: Text? = none) -> (TestClient, Text) {
  (admin, since) = (signed_in("admin"), checkpoint())
  admin.send(Server.people.invite(name, "{name}@example.com", Job { role, branch_id }))
  anonymous().send(Server.reset.set_password(mailed_code(name, since), "a-password"))
  (signed_in(name), id_of(admin, name))
}

// The admin changes someone's role or branch.
pub fn move(name: Str, job: Job) {
  admin = signed_in("admin")
  person = listed(admin, name)
  _ = admin.send(Server.people.set_job(person.id, Edit.of(person.job, job)))
}

fn listed(staff: TestClient, name: Str) -> Person {
  everyone = staff.send(Server.people.list())
  copy (everyone.first_where(it => it.email == "{name}@example.com") else panic("not listed"))
}

fn id_of(staff: TestClient, name: Str) -> Text { listed(staff, name).id }

test "head office invites a colleague, demotes them, and disables them" with scenarios, test_tabs {
  play(() => {
    (office, since) = (signed_in("admin").open_tab("/set-up/people"), checkpoint())
    office.click("Invite someone")
    office.type("Their name", "ann")
    office.type("Their email", "ann@example.com")
    office.type("Their role", "Head office")
    office.click("Invite")
    anonymous().send(Server.reset.set_password(mailed_code("ann", since), "a-password"))

    ann = signed_in("ann")
    expect ann.send(Server.people.list()).size == 2
    office.click("Change ann@example.com")
    office.click("Change role or branch")
    office.type("Their role", "Reviewer")
    office.click("Save")
    expect ann.send(Server.people.list()) fails e and e.kind is :forbidden
    office.click("Change ann@example.com")
    office.click("Disable")
    expect ann.send(Server.people.list()) fails e and e.kind is :signed_out
  })
}

test "a reviewer can't invite anyone, or change an account" with scenarios {
  play(() => {
    ((rae, rae_id), (_, ann_id)) = (invited("rae", :reviewer), invited("ann"))
    expect rae.send(Server.people.invite("cy", "cy@example.com", Job { role: :manager })) fails e
      and e.kind is :forbidden
    expect rae.send(Server.people.set_disabled(ann_id, true)) fails e and e.kind is :forbidden
    promotion = Edit.of(Job { role: :reviewer }, Job { role: :head_office })
    expect rae.send(Server.people.set_job(rae_id, promotion)) fails e and e.kind is :forbidden
  })
}

test "an admin can disable another, even the first, but not themselves" with scenarios {
  play(() => {
    ((ann, ann_id), first) = (invited("ann", :head_office), signed_in("admin"))
    ann.send(Server.people.set_disabled(id_of(ann, "admin"), true))
    expect first.send(Server.people.list()) fails e and e.kind is :signed_out
    expect ann.send(Server.people.set_disabled(ann_id, true)) fails e and e.kind is :forbidden
  })
}

test "a manager is invited to a branch, is moved, and loses it on promotion"
    with scenarios, test_tabs {
  play(() => {
    office = signed_in("admin")
    for name in ["Leeds", "York"] { _ = office.send(Server.branches.add(name, month("2027-01"))) }
    tab = office.open_tab("/set-up/people")
    tab.click("Invite someone")
    tab.type("Their name", "Ann")
    tab.type("Their email", "ann@example.com")
    tab.type("Their branch", "Leeds")
    tab.click("Invite")
    expect tab.texts(css("tbody td"))[..5]
      == ["Ann", "ann@example.com", "Branch manager", "Leeds", "Invited"]

    for (field, choice, branch) in [
      ("Their branch", "York", "York"), ("Their role", "Reviewer", "All"),
    ] {
      tab.click("Change ann@example.com")
      tab.click("Change role or branch")
      tab.type(field, choice)
      tab.click("Save")
      expect tab.texts(css("tbody td"))[3] == branch
    }

    expect office.send(Server.people.list()).all(person => person.job.branch_id is none)
  })
}

test "withdrawing an invitation ends its link, and frees its address and its post"
    with scenarios, test_tabs {
  play(() => {
    (office, since) = (signed_in("admin"), checkpoint())
    _ = office.send(Server.lines.add("Wages", :pounds, range(1, 2)))
    branch_id = office.send(Server.branches.add("Leeds", month("2027-01")))
    office.send(Server.people.invite("Ann", "ann@example.com", Job { role: :manager, branch_id }))
    code = mailed_code("ann", since)
    expect office.send(Server.home.show()) is :review(_)

    tab = office.open_tab("/set-up/people")
    tab.click("Change ann@example.com")
    tab.click("Withdraw the invitation")
    expect office.send(Server.people.list()).map(person => person.email) == ["admin@example.com"]
    expect office.send(Server.home.show()) is :setting_up(done) and not done.has_managers
    expect anonymous().send(Server.reset.set_password(code, "a-password")) fails e
      and e.kind is :invalid

    // A new invitation brings back neither the old link nor the old branch.
    (ann, _) = invited("ann")
    expect anonymous().send(Server.reset.set_password(code, "another-password")) fails e
      and e.kind is :invalid
    expect ann.send(Server.home.show()) is :no_branch
  })
}

test "only head office withdraws an invitation, and only until it's accepted" with scenarios {
  play(() => {
    (office, (rae, rae_id)) = (signed_in("admin"), invited("rae", :reviewer))
    office.send(Server.people.invite("cy", "cy@example.com", Job { role: :manager }))
    everyone = office.send(Server.people.list())
    expect rae.send(Server.people.withdraw(id_of(office, "cy"))) fails e and e.kind is :forbidden
    expect office.send(Server.people.withdraw(rae_id)) fails e
      and e.message == "That account may be in use, so it can't be withdrawn."
    expect office.send(Server.people.list()) == everyone
    expect rae.send(Server.account.me()).name == "rae"
  })
}

// Invites someone to head office, and returns the code in their link.
fn invitation(sender: TestClient, name: Str) -> Text {
  since = checkpoint()
  sender.send(Server.people.invite(name, "{name}@example.com", Job { role: :head_office }))
  mailed_code(name, since)
}

fn joins(code: Str) -> Bool {
  anonymous().post_call(Server.reset.set_password(code, "a-password")).status() == 200
}

test "a leaver can't come back by an invitation that they sent" with scenarios, test_tabs {
  play(() => {
    (office, (hal, hal_id)) = (signed_in("admin"), invited("hal", :head_office))
    (for_al, for_bo, _) = (invitation(hal, "al"), invitation(hal, "bo"), invitation(hal, "cy"))
    expect joins(for_al)
    for_cy = invitation(office, "cy")
    for is_disabled in [true, false] {
      office.send(Server.people.set_disabled(hal_id, is_disabled))
      expect not joins(for_bo)
      expect office.send(Server.people.list()).map(it => it.name).sorted()
        == ["Head office", "al", "cy", "hal"]
    }

    expect joins(for_cy)
    expect signed_in("al").send(Server.account.me()).role == :head_office
    expect office.open_tab("/set-up/people").texts(css(".inviter")) == [
      "hal hal@example.com",  // who invited Al
      "Head office admin@example.com",
      "Head office admin@example.com",
      "Not recorded",
    ]
  })
}

test "an invitation that races its sender's leaving is used first, or never works" with scenarios {
  is_disabled = each(true, false)
  simulate(only: [], () => play(() => {
    (office, (hal, hal_id)) = (signed_in("admin"), invited("hal", :head_office))
    code = invitation(hal, "al")
    demotion = Edit.of(Job { role: :head_office }, Job { role: :reviewer })
    attempts = [
      anonymous().new_call(Server.reset.set_password(code, "a-password")),
      hal.new_call(Server.people.invite("bo", "bo@example.com", Job { role: :head_office })),
      if is_disabled {
        office.new_call(Server.people.set_disabled(hal_id, true))
      } else {
        office.new_call(Server.people.set_job(hal_id, demotion))
      },
    ]

    replies = tasks.map_index(attempts.size, i => attempts[i].send())
    expect replies[2].status() == 200 and replies.all(reply => reply.status() < 500)
    everyone = office.send(Server.people.list())
    expect not everyone.any(it => it.is_invited)
    expect everyone.any(it => it.name == "al") == (replies[0].status() == 200)
  }))
}

// ## Random steps
// Hal and Ivy start out at head office. The first admin makes every change but the invitations.

type Who = hal | ivy | jo | kit

type Step = invite(sender: Who, Who) | join(Who) | disable(Who) | enable(Who) | set_role(Who, Role)

type Steps = List<Step> where 15 <= it.size <= 25

// `sender` is none for the first admin, and `client` is none until they've joined.
data Account {
  role: Role = :head_office,
  sender: Who? = none,
  client: TestClient? = none,
  is_disabled: Bool = false,
  has_link: Bool = false,
}

fn Account.is_in_charge(self) -> Bool { @role is :head_office and not @is_disabled }

data Office {
  admin: TestClient,
  accounts: Map<Who, Account> = Map(),
  codes: Map<Who, Text> = Map(),  // the newest that each was mailed
}

fn Office.take_step(edit self, step: Step) {
  match step {
    :invite(sender, who) => @invite(sender, who)
    :join(who) => @join(who)
    :disable(who) => @set_disabled(who, true)
    :enable(who) => @set_disabled(who, false)
    :set_role(who, role) => @set_role(who, role)
  }

  // An invitation lasts only while its sender is in charge.
  lapsed = @accounts.keys().filter(who => {
    @accounts[who].client is none
      and @accounts[who].sender is some(sender)
      and not @accounts[sender].is_in_charge()
  })

  for who in lapsed { @accounts.swap_remove(who) }
}

fn Office.invite(edit self, sender: Who, who: Who) {
  from = @accounts.get(sender) else return
  client = from.client else return
  is_taken = @accounts.get(who) is some(it) and (it.client is not none or it.is_disabled)
  if is_taken or not from.is_in_charge() { return }
  @codes[who] = invitation(client, who.name)
  @accounts[who] = Account { sender, has_link: true }
}

fn Office.join(edit self, who: Who) {
  code = @codes.get(who) else return
  has_link = @accounts.get(who)?.has_link == true
  expect joins(code) == has_link
  if not has_link { return }
  @accounts[who] = Account { ..@accounts[who], client: signed_in(who.name), has_link: false }
  @codes.swap_remove(who)
}

fn Office.set_disabled(edit self, who: Who, is_disabled: Bool) {
  edit it = @accounts.get(who) else return
  @admin.send(Server.people.set_disabled(id_of(@admin, who.name), is_disabled))
  if is_disabled { it.has_link = false }
  if it.is_disabled and not is_disabled and it.client is not none {
    it.client = signed_in(who.name)
  }

  it.is_disabled = is_disabled
}

fn Office.set_role(edit self, who: Who, role: Role) {
  edit it = @accounts.get(who) else return
  change = Edit.of(Job { role: it.role }, Job { role })
  _ = @admin.send(Server.people.set_job(id_of(@admin, who.name), change))
  it.role = role
}

fn Office.compare(self) {
  everyone = @admin.send(Server.people.list())
  for who in Who.all {
    (shown, expected) = (everyone.first_where(it => it.name == who.name), @accounts.get(who))
    expect shown.map(it => (it.job.role, it.is_invited, it.is_disabled))
      == expected.map(it => (it.role, it.client is none, it.is_disabled))
    expect shown?.invited_by?.email
      == expected.map(it => "{it.sender?.name else "admin"}@example.com")
  }
}

test "whatever head office does, an invitation works just while its last sender is in charge" (
  steps: Steps,
) with scenarios {
  set_time_limit(5m)
  play(() => {
    var office = Office { admin: signed_in("admin") }
    for who in [Who.hal, Who.ivy] {
      office.accounts[who] = Account { client: invited(who.name, :head_office).0 }
    }

    opening: List<Step> = [:invite(:hal, :jo), :invite(:ivy, :kit)]
    for step in opening + steps + [:join(:jo), :join(:kit)] {
      office.take_step(step)
      office.compare()
    }
  })
}
