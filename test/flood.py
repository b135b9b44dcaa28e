#!/usr/bin/env python3
# One manager sends the built server the largest explanations that it takes, until it refuses them,
# and another clears as many flags as they can. Head office gives a third branch a range of its own
# for every line and month.
# A reviewer's screens have to go on working, within the memory that a request is allowed.
from driver import invited, months_ago, running_server

LONGEST_NAME = "\x01" * 100  # Each of these takes six bytes in JSON.
LONGEST_REASON = "\x01" * 2000


def flood_with_explanations(office):
    months = [months_ago(count) for count in range(24, 0, -1)]
    branch = office.call("branches/add", name=LONGEST_NAME, first_month=months[0])
    line = office.call("lines/add", name=LONGEST_NAME, unit="pounds", range={"low": 0, "high": 1})
    ann = invited(office, LONGEST_NAME, "ann@example.com", {"role": "manager", "branch_id": branch})

    def explain(high):
        terms = {"range": {"low": 2, "high": high}, "first_month": months[0], "last_month": months[-1]}
        proposal = {"line_id": line, "reason": LONGEST_REASON, "terms": terms}
        return ann.post("explanations/send", branch_id=branch, follows=None, proposal=proposal)[0]

    # Each later one then has 24 odd figures, and something that was agreed before.
    assert explain(2) == 200
    office.call("review/accept", branch_id=branch, number=1)
    blank, typed = ({"rows": [{"line_id": line, "amount": amount}]} for amount in (None, 2))
    for month in months:
        change = {"was": blank, "now": typed}
        ann.call("filing/file", branch_id=branch, month=month, change=change, proposals=[])

    sent = 0
    while sent < 1000 and (status := explain(3 + sent)) == 200:
        sent += 1

    waiting = office.call("home/show")["review"]["waiting"]
    assert [case["comparisons"] for case in waiting] == [[{"filed": 0, "same_side": 0}] * 24] * sent
    assert len(office.call("explanations/list", query={"page_size": 1000})["page"]["rows"]) == sent + 1
    assert len(office.call("board/show", month=None)["rows"]) == 1
    assert status == 409, f"after {sent} explanations, the next got {status}"


def flood_with_corrections(office):
    month, normal = months_ago(1), {"low": 0, "high": 1}
    branch = office.call("branches/add", name="\x02" * 100, first_month=month)
    for i in range(29):
        office.call("lines/add", name=f"{LONGEST_NAME[2:]}{i}", unit="pounds", range=normal)
    lines = [line["id"] for line in office.call("lines/list")]
    bo = invited(office, LONGEST_NAME, "bo@example.com", {"role": "manager", "branch_id": branch})
    terms = {"range": {"low": 2, "high": 2}, "first_month": month, "last_month": month}
    proposals = [{"line_id": line, "reason": "A refit", "terms": terms} for line in lines]

    def correct(was, now):
        sheets = [{"rows": [{"line_id": line, "amount": amount} for line in lines]} for amount in (was, now)]
        change = {"was": sheets[0], "now": sheets[1]}
        return bo.post("filing/file", branch_id=branch, month=month, change=change, proposals=proposals)[0]

    # Every figure is odd on one filing, and normal on the next.
    amounts = [None] + [2, 1] * 251
    statuses = [correct(was, now) for was, now in zip(amounts, amounts[1:502])]
    assert statuses == [200] * 500 + [409]

    office.call("review/mark_seen", branch_id=branch, filing_number=500, line_id=lines[0])
    assert len(office.call("home/show")["review"]["corrected"]) == 250 * 30 - 1
    assert len(office.call("returns/show", branch_id=branch, month=month)["versions"]) == 500


def flood_with_ranges(office):
    month = months_ago(1)
    branch = office.call("branches/add", name="\x03" * 100, first_month=month)
    lines = [line["id"] for line in office.call("lines/list")]
    cy = invited(office, LONGEST_NAME, "cy@example.com", {"role": "manager", "branch_id": branch})
    for high in range(2, 502):
        terms = {"range": {"low": 2, "high": high}, "first_month": month, "last_month": month}
        proposal = {"line_id": lines[0], "reason": LONGEST_REASON, "terms": terms}
        cy.call("explanations/send", branch_id=branch, follows=None, proposal=proposal)
    blank = [{"line_id": line, "amount": None} for line in lines]
    typed = [{"line_id": line, "amount": 2 if line == lines[0] else 1} for line in lines]
    change = {"was": {"rows": blank}, "now": {"rows": typed}}
    cy.call("filing/file", branch_id=branch, month=month, change=change, proposals=[])

    # The change for the filed month clears its flag, and so closes all 500 explanations.
    for done, count in enumerate(range(-120, 121)):
        period = {"first_month": months_ago(count), "last_month": months_ago(count)}
        settings = [{"line_id": line, "range": {"low": -10**12, "high": 10**12 - done}} for line in lines]
        told = {"newly_flagged": 0, "cleared": 1 if count == 1 else 0}
        revision = done * len(lines)
        office.call("ranges/set", branch_id=branch, revision=revision, period=period, settings=settings, told=told)

    assert [len(line["spans"]) for line in office.call("ranges/show", branch_id=branch)["lines"]] == [243] * 30
    assert len(office.call("range_log/list", query={"page_size": 1000})["rows"]) == 241
    listed = cy.call("explanations/list", query={"page_size": 1000})["page"]["rows"]
    assert [row["stage"] for row in listed] == ["no_longer_needed"] * 500


with running_server() as head_office:
    flood_with_explanations(head_office)
    flood_with_corrections(head_office)
    flood_with_ranges(head_office)
