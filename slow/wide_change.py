#!/usr/bin/env python3
# Head office widens one of the firm's ranges over ten years of returns from 400 branches, which
# closes 48,000 waiting explanations. Sending those in takes minutes, so the gate leaves this out.
# An explanation's screen has to compare it with the other 399 branches before that.
# Run it with `stet build && slow/wide_change.py`.
import concurrent.futures, os, pathlib, sys, tempfile

project = pathlib.Path(__file__).resolve().parent.parent
sys.path.insert(0, str(project / "test"))
from driver import invited, months_ago, running_server

BRANCH_COUNT = 400
LINE_COUNT = 30
MONTHS = [months_ago(count) for count in range(120, 0, -1)]
REASON = ("This branch is larger than most. " * 10)[:300]


# The first line is odd in every month, and has an explanation that's waiting.
def send_history(manager, branch, lines):
    blank = [{"line_id": line, "amount": None} for line in lines]
    typed = [{"line_id": line, "amount": 2 if line == lines[0] else 1} for line in lines]
    change = {"was": {"rows": blank}, "now": {"rows": typed}}
    for month in MONTHS:
        terms = {"range": {"low": 2, "high": 2}, "first_month": month, "last_month": month}
        proposals = [{"line_id": lines[0], "reason": REASON, "terms": terms}]
        manager.call("filing/file", branch_id=branch, month=month, change=change, proposals=proposals)


def fill(office):
    normal = {"low": 0, "high": 1}
    lines = [office.call("lines/add", name=f"Line {i}", unit="pounds", range=normal) for i in range(LINE_COUNT)]
    tasks = []
    with concurrent.futures.ThreadPoolExecutor(8) as pool:
        for i in range(BRANCH_COUNT):
            branch = office.call("branches/add", name=f"Branch {i}", first_month=MONTHS[0])
            manager = invited(office, f"Manager {i}", f"m{i}@example.com", {"role": "manager", "branch_id": branch})
            tasks.append(pool.submit(send_history, manager, branch, lines))

    for task in tasks:
        task.result()


def check(office):
    # The first explanation is for the oldest month, so every filing is read.
    case = office.call("cases/show", branch_id=office.call("branches/list")[0]["id"], number=1)
    assert case["comparisons"] == [{"filed": 399, "same_side": 399}]

    line, wider = office.call("lines/list")[0], {"low": 0, "high": 2}
    told = office.call("lines/preview_range", id=line["id"], start=MONTHS[0], range=wider)
    assert told == {"newly_flagged": 0, "cleared": 48_000}
    office.call("lines/change_range", seen=line, start=MONTHS[0], range=wider, told=told)
    assert office.call("home/show")["review"]["waiting"] == []
    assert office.call("range_log/list", query={})["rows"][0]["effect"] == told


if __name__ == "__main__":
    port = os.environ.setdefault("PORT", "8123")
    os.environ.setdefault("URL", f"http://127.0.0.1:{port}")
    os.environ.setdefault("PROGRAM", str(project / "tmp/main"))
    with tempfile.TemporaryDirectory() as folder:
        os.chdir(folder)
        with running_server() as office:
            fill(office)
            check(office)
