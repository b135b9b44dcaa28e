import server/scenarios { checkpoint, last_as_reply, wait }
import ./firm { new_firm }
import ./main { play }
import ./people { invited }
import ./review

test "only the branch's current managers are told that an explanation was returned" with scenarios {
  play(() => {
    firm = new_firm()
    firm.office.send(Server.people.set_disabled(invited("cy", :manager, firm.leeds).1, true))
    firm.explain(firm.refit())
    since = checkpoint()
    firm.rae.send(Server.review.send_back(firm.leeds, 1, "Why?"))
    wait(1m)

    expect since.outgoing_calls("MAIL").size == 1
    expect last_as_reply(since.outgoing_calls("MAIL ann@example.com")).body.lines()[0]
      == "https://app.example/branches/{firm.leeds}/explanations/1"
  })
}
