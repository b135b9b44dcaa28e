# Runs and calls the built server, for the scripts here and in slow/.
import contextlib, datetime, http.cookiejar, json, os, pathlib, re, subprocess, time, urllib.request, uuid

PASSWORD = "a-long-password"


class Person:
    def __init__(self):
        cookies = urllib.request.HTTPCookieProcessor(http.cookiejar.CookieJar())
        self.browser = urllib.request.build_opener(urllib.request.ProxyHandler({}), cookies)

    def post(self, export, **arguments):
        headers = {"Content-Type": "application/json", "Idempotency-Key": str(uuid.uuid4())}
        url = f"{os.environ['URL']}/_calls/{export}"
        request = urllib.request.Request(url, json.dumps(arguments).encode(), headers)
        try:
            reply = self.browser.open(request, timeout=60)
        except urllib.error.HTTPError as refusal:
            reply = refusal
        return reply.status, reply.read()

    def call(self, export, **arguments):
        status, body = self.post(export, **arguments)
        assert status == 200, f"{export} got {status}: {body[:200]}"
        return json.loads(body)


def wait_for_log(pattern, start=0):
    for _ in range(600):
        if found := re.search(pattern, pathlib.Path("log").read_bytes()[start:].decode()):
            return found
        time.sleep(0.1)
    raise TimeoutError(f"the server never logged {pattern}")


def months_ago(count):
    today = datetime.datetime.now(datetime.timezone.utc)
    year, month = divmod(today.year * 12 + today.month - 1 - count, 12)
    return f"{year}-{month + 1:02}"


def signed_in(email):
    person = Person()
    person.call("account/sign_in", email=email, password=PASSWORD)
    return person


def invited(office, name, email, job):
    start = os.path.getsize("log")
    office.call("people/invite", name=name, email=email, job=job)
    Person().call("reset/set_password", code=wait_for_log(r"reset#([\w.-]+)", start)[1], password=PASSWORD)
    return signed_in(email)


# Gives head office's first account.
@contextlib.contextmanager
def running_server():
    settings = {"ADMIN_EMAIL": "admin@example.com", "ADMIN_PASSWORD": PASSWORD, "SMTP": "log"}
    with open("log", "w") as log:
        server = subprocess.Popen(os.environ["PROGRAM"], env=os.environ | settings, stdout=log, stderr=log)
        try:
            wait_for_log("listening")
            yield signed_in("admin@example.com")
        finally:
            server.terminate()
            server.wait()
