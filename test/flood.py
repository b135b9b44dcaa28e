#!/usr/bin/env python3
# One manager sends the built server the largest explanations that it takes, until it refuses them.
# A reviewer's screens have to go on working, within the memory that a request is allowed.
import datetime, http.cookiejar, json, os, pathlib, re, subprocess, time, urllib.request, uuid

PASSWORD = "a-long-password"
LONGEST_NAME = "\x01" * 100  # Each of these takes six bytes in JSON.
LONGEST_REASON = "\x01" * 2000


class Person:
    def __init__(self):
        cookies = urllib.request.HTTPCookieProcessor(http.cookiejar.CookieJar())
        self.browser = urllib.request.build_opener(urllib.request.ProxyHandler({}), cookies)

    def post(self, export, **arguments):
        headers = {"Content-Type": "application/json", "Idempotency-Key": str(uuid.uuid4())}
        url = f"{os.environ['URL']}/_calls/{export}"
        request = urllib.request.Request(url, json.dumps(arguments).encode(), headers)
        try:
            reply = self.browser.open(request, timeout=60)
        except urllib.error.HTTPError as refusal:
            reply = refusal
        return reply.status, reply.read()

    def call(self, export, **arguments):
        status, body = self.post(export, **arguments)
        assert status == 200, f"{export} got {status}: {body[:200]}"
        return json.loads(body)


def wait_for_log(pattern):
    for _ in range(600):
        if found := re.search(pattern, pathlib.Path("log").read_text()):
            return found
        time.sleep(0.1)
    raise TimeoutError(f"the server never logged {pattern}")


def months_ago(count):
    today = datetime.datetime.now(datetime.timezone.utc)
    year, month = divmod(today.year * 12 + today.month - 1 - count, 12)
    return f"{year}-{month + 1:02}"


def flood():
    office, ann, months = Person(), Person(), [months_ago(count) for count in range(24, 0, -1)]
    office.call("account/sign_in", email="admin@example.com", password=PASSWORD)
    branch = office.call("branches/add", name=LONGEST_NAME, first_month=months[0])
    line = office.call("lines/add", name=LONGEST_NAME, unit="pounds", range={"low": 0, "high": 1})
    job = {"role": "manager", "branch_id": branch}
    office.call("people/invite", name=LONGEST_NAME, email="ann@example.com", job=job)
    ann.call("reset/set_password", code=wait_for_log(r"reset#([\w.-]+)")[1], password=PASSWORD)
    ann.call("account/sign_in", email="ann@example.com", password=PASSWORD)

    def explain(high):
        terms = {"range": {"low": 2, "high": high}, "first_month": months[0], "last_month": months[-1]}
        proposal = {"line_id": line, "reason": LONGEST_REASON, "terms": terms}
        return ann.post("explanations/send", branch_id=branch, follows=None, proposal=proposal)[0]

    # Each later one then has 24 odd figures, and something that was agreed before.
    assert explain(2) == 200
    office.call("review/accept", branch_id=branch, number=1)
    blank, typed = ({"rows": [{"line_id": line, "amount": amount}]} for amount in (None, 2))
    for month in months:
        change = {"was": blank, "now": typed}
        ann.call("filing/file", branch_id=branch, month=month, change=change, proposals=[])

    sent = 0
    while sent < 1000 and (status := explain(3 + sent)) == 200:
        sent += 1

    assert len(office.call("home/show")["review"]["waiting"]) == sent
    assert len(office.call("explanations/list")) == sent + 1
    assert len(office.call("board/show", month=None)["rows"]) == 1
    assert status == 409, f"after {sent} explanations, the next got {status}"


settings = {"ADMIN_EMAIL": "admin@example.com", "ADMIN_PASSWORD": PASSWORD, "SMTP": "log"}
with open("log", "w") as log:
    server = subprocess.Popen(os.environ["PROGRAM"], env=os.environ | settings, stdout=log, stderr=log)
    try:
        wait_for_log("listening")
        flood()
    finally:
        server.terminate()
        server.wait()
