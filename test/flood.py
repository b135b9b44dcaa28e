#!/usr/bin/env python3
# One manager sends the built server the largest explanations that it takes, until it refuses them.
# A reviewer's screens have to go on working, within the memory that a request is allowed.
from driver import invited, months_ago, running_server

LONGEST_NAME = "\x01" * 100  # Each of these takes six bytes in JSON.
LONGEST_REASON = "\x01" * 2000


def flood(office):
    months = [months_ago(count) for count in range(24, 0, -1)]
    branch = office.call("branches/add", name=LONGEST_NAME, first_month=months[0])
    line = office.call("lines/add", name=LONGEST_NAME, unit="pounds", range={"low": 0, "high": 1})
    ann = invited(office, LONGEST_NAME, "ann@example.com", {"role": "manager", "branch_id": branch})

    def explain(high):
        terms = {"range": {"low": 2, "high": high}, "first_month": months[0], "last_month": months[-1]}
        proposal = {"line_id": line, "reason": LONGEST_REASON, "terms": terms}
        return ann.post("explanations/send", branch_id=branch, follows=None, proposal=proposal)[0]

    # Each later one then has 24 odd figures, and something that was agreed before.
    assert explain(2) == 200
    office.call("review/accept", branch_id=branch, number=1)
    blank, typed = ({"rows": [{"line_id": line, "amount": amount}]} for amount in (None, 2))
    for month in months:
        change = {"was": blank, "now": typed}
        ann.call("filing/file", branch_id=branch, month=month, change=change, proposals=[])

    sent = 0
    while sent < 1000 and (status := explain(3 + sent)) == 200:
        sent += 1

    assert len(office.call("home/show")["review"]["waiting"]) == sent
    assert len(office.call("explanations/list", query={"page_size": 1000})["page"]["rows"]) == sent + 1
    assert len(office.call("board/show", month=None)["rows"]) == 1
    assert status == 409, f"after {sent} explanations, the next got {status}"


with running_server() as head_office:
    flood(head_office)
