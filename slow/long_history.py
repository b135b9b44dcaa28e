#!/usr/bin/env python3
# A reviewer opens the list of 72,000 accepted explanations, across 150 branches. Sending those in
# takes minutes, so the gate leaves this out. Run it with `stet build && slow/long_history.py`.
import concurrent.futures, os, pathlib, sys, tempfile

project = pathlib.Path(__file__).resolve().parent.parent
sys.path.insert(0, str(project / "test"))
from driver import invited, months_ago, running_server

BRANCHES = ["Leeds", "York"] + [f"Branch {number}" for number in range(3, 151)]
MONTHS = [months_ago(count) for count in range(24, 0, -1)]
LINE_COUNT = 20
REASON = ("Trade was unusual while the shop was being refitted. " * 6)[:300]


# Each of the branch's figures is odd, and has an explanation of its own.
def send_history(office, manager, name, branch, lines):
    blank, typed = ({"rows": [{"line_id": it, "amount": amount} for it in lines]} for amount in (None, 2))
    for month in MONTHS:
        terms = {"range": {"low": 2, "high": 2}, "first_month": month, "last_month": month}
        proposals = [{"line_id": line, "reason": REASON, "terms": terms} for line in lines]
        if name == "York" and month == MONTHS[0]:
            proposals[0]["reason"] = ("A zeppelin landed. " + REASON)[:300]
        change = {"was": blank, "now": typed}
        manager.call("filing/file", branch_id=branch, month=month, change=change, proposals=proposals)

    for number in range(1, len(MONTHS) * LINE_COUNT + 1):
        office.call("review/accept", branch_id=branch, number=number)


# Returns each branch's manager, by the branch's name.
def fill(office):
    normal = {"low": 0, "high": 1}
    lines = [office.call("lines/add", name=f"Line {i}", unit="pounds", range=normal) for i in range(LINE_COUNT)]
    managers, tasks = {}, []
    with concurrent.futures.ThreadPoolExecutor(8) as pool:
        for i, name in enumerate(BRANCHES):
            branch = office.call("branches/add", name=name, first_month=MONTHS[0])
            managers[name] = invited(office, name, f"m{i}@example.com", {"role": "manager", "branch_id": branch})
            tasks.append(pool.submit(send_history, office, managers[name], name, branch, lines))

    for task in tasks:
        task.result()
    return managers


def check(reviewer, leeds):
    status, body = reviewer.post("explanations/list", query={})
    assert status == 200 and len(body) < 1_000_000, f"the list got {status}, with {len(body):,} bytes"

    def page(person, **query):
        return person.call("explanations/list", query=query)["page"]

    assert (page(reviewer)["total"], page(leeds)["total"]) == (72_000, 480)
    assert [row["branch_name"] for row in page(reviewer, search="zeppelin")["rows"]] == ["York"]
    assert page(leeds, search="zeppelin")["total"] == 0

    # This is the most work that the page can ask for.
    last = page(reviewer, search="refitted", sort="branch,-line,last_month,stage", page=72, page_size=1000)
    assert len(last["rows"]) == 1000 and last["rows"][-1]["branch_name"] == "York"


if __name__ == "__main__":
    port = os.environ.setdefault("PORT", "8123")
    os.environ.setdefault("URL", f"http://127.0.0.1:{port}")
    os.environ.setdefault("PROGRAM", str(project / "tmp/main"))
    with tempfile.TemporaryDirectory() as folder:
        os.chdir(folder)
        with running_server() as office:
            managers = fill(office)
            check(invited(office, "Rae", "rae@example.com", {"role": "reviewer"}), managers["Leeds"])
