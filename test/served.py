"""Starts the built server and calls it, for the scripts beside this file."""
import json, os, re, subprocess, time, urllib.error, urllib.request, uuid

slowest = {}


class Person:
    def __init__(self):
        self.opener = urllib.request.build_opener(urllib.request.HTTPCookieProcessor())

    def call(self, route, **arguments):
        headers = {"Content-Type": "application/json", "Idempotency-Key": str(uuid.uuid4()),
                   "Origin": os.environ["URL"]}
        url = f"{os.environ['URL']}/_calls/{route}"
        request = urllib.request.Request(url, json.dumps(arguments).encode(), headers)
        began = time.monotonic()
        try:
            body = self.opener.open(request, timeout=60).read()
        except urllib.error.HTTPError as refusal:
            raise SystemExit(f"{route}: {refusal.code} {refusal.read().decode()}")
        slowest[route] = max(slowest.get(route, 0), time.monotonic() - began)
        return json.loads(body)


def wait_for(find):
    for _ in range(3000):
        try:
            if found := find():
                return found
        except OSError:
            pass
        time.sleep(0.01)
    raise SystemExit("gave up waiting:\n" + open("server.log").read()[-2000:])


def logged_from_now():
    """Returns a function that reads it. The log has every mail, so the whole of it can be long."""
    start = os.path.getsize("server.log")

    def read():
        with open("server.log", "rb") as log:
            log.seek(start)
            return log.read().decode(errors="replace")

    return read


def has_had_mail(customer):
    """Whether the newest mail in their record has been sent."""
    return "sent" in customer.call("notices/record")[0]["delivery"]


def new_customer(name):
    person, details = Person(), dict(name=name, email=f"{name}@example.com", password="a-password")
    log = logged_from_now()
    person.call("account/join", **details)
    code = wait_for(lambda: re.search(r"mail: +(\w{4}-\w{4}-\w{4})", log()))[1]
    person.call("account/join", code=code, **details)
    return person


def add(lawyer, kind, title, text):
    lawyer.call("drafting/add", kind=kind, wording={"title": title, "text": text})


def amend(lawyer, item, text):
    """Rewords it as a substantial change."""
    edit = {"was": item["wording"], "now": dict(item["wording"], text=text)}
    item["wording"] = lawyer.call("drafting/reword", id=item["id"], change=edit)
    change = lawyer.call("publishing/plan")["changes"][0]["change"]
    lawyer.call("publishing/mark", seen=change, weight="substantial")


def publish(lawyer, summary="An update."):
    plan = lawyer.call("publishing/plan")
    lawyer.call("publishing/publish", seen=plan["proposal"], summary=summary, ticked=plan["unreached"])


def set_deadline(lawyer, customer_id, days):
    deadline = lawyer.call("customers/record", id=customer_id)["position"]["deadline"]
    lawyer.call("new_deadlines/set", seen={"customer_id": customer_id, "deadline": deadline}, days=days)


def run(play):
    """Calls `play` with an admin, and prints each route's slowest call."""
    settings = dict(os.environ, ADMIN_EMAIL="admin@example.com", ADMIN_PASSWORD="a-password", SMTP="log")
    with open("server.log", "w") as log:
        server = subprocess.Popen([os.environ["PROGRAM"]], env=settings, stdout=log, stderr=log)
    try:
        wait_for(lambda: urllib.request.urlopen(os.environ["URL"] + "/healthz", timeout=5))
        admin = Person()
        admin.call("account/sign_in", email="admin@example.com", password="a-password")
        play(admin)
    finally:
        server.terminate()
        server.wait()
        for route, seconds in slowest.items():
            print(f"{route}: {seconds * 1000:.0f} ms")
