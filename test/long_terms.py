#!/usr/bin/env python3
"""Runs long terms through the built server: 150 clauses, a chain of 100 definitions, a clause of the
greatest length, and a customer who misses 30 editions. It prints each route's slowest call."""
import json, os, re, subprocess, time, urllib.error, urllib.request, uuid

DEFINITIONS, CLAUSES, EDITIONS = 100, 150, 30
FILLER = "You and we each accept that this applies as far as the law allows. " * 20
slowest = {}


class Person:
    def __init__(self):
        self.opener = urllib.request.build_opener(urllib.request.HTTPCookieProcessor())

    def call(self, route, **arguments):
        headers = {"Content-Type": "application/json", "Idempotency-Key": str(uuid.uuid4()),
                   "Origin": os.environ["URL"]}
        url = f"{os.environ['URL']}/_calls/{route}"
        request = urllib.request.Request(url, json.dumps(arguments).encode(), headers)
        began = time.monotonic()
        try:
            body = self.opener.open(request, timeout=60).read()
        except urllib.error.HTTPError as refusal:
            raise SystemExit(f"{route}: {refusal.code} {refusal.read().decode()}")
        slowest[route] = max(slowest.get(route, 0), time.monotonic() - began)
        return json.loads(body)


def wait_for(find):
    for _ in range(300):
        try:
            if found := find():
                return found
        except OSError:
            pass
        time.sleep(0.1)
    raise SystemExit("gave up waiting:\n" + open("server.log").read()[-2000:])


def new_customer():
    ann, details = Person(), dict(name="Ann", email="ann@example.com", password="a-password")
    ann.call("account/join", **details)
    mail = wait_for(lambda: re.search(r"mail: +(\w{4}-\w{4}-\w{4})", open("server.log").read()))
    ann.call("account/join", code=mail[1], **details)
    return ann


def write_terms(lawyer):
    def add(kind, title, text):
        lawyer.call("drafting/add", kind=kind, wording={"title": title, "text": text})

    for number in range(DEFINITIONS):
        add("definition", f"Term {number}", f"means Term {number - 1}, and more.")
    for number in range(CLAUSES):
        # Every other clause relies on the first definition, through all the rest.
        add("clause", f"Part {number}", FILLER + f"Term {DEFINITIONS - 1}." * (number % 2))
    add("clause", "The longest", "é" * 20_000)


def publish(lawyer):
    proposal = lawyer.call("publishing/plan")["proposal"]
    lawyer.call("publishing/publish", seen=proposal, summary="An update.")


def change_first_definition(lawyer, text):
    item = lawyer.call("drafting/workspace")["definitions"][0]["item"]
    edit = {"was": item["wording"], "now": {"title": "Term 0", "text": text}}
    lawyer.call("drafting/reword", id=item["id"], change=edit)
    change = lawyer.call("publishing/plan")["changes"][0]["change"]
    lawyer.call("publishing/mark", seen=change, weight="substantial")


def play():
    wait_for(lambda: urllib.request.urlopen(os.environ["URL"] + "/healthz", timeout=5))
    admin, ann = Person(), new_customer()
    admin.call("account/sign_in", email="admin@example.com", password="a-password")
    write_terms(admin)
    publish(admin)
    ann.call("consenting/agree", seen=ann.call("consenting/standing")["offer"])
    for edition in range(EDITIONS):
        change_first_definition(admin, f"means {edition} things.")
        publish(admin)

    standing = ann.call("consenting/standing")
    due = standing["review"]["clauses"]
    assert len(due) == CLAUSES // 2 == admin.call("customers/list")[0]["due_count"]
    assert all(len(clause["reasons"]) == EDITIONS for clause in due)
    assert len(due[0]["reasons"][0]["trail"]) == DEFINITIONS
    ann.call("consenting/agree", seen=standing["offer"])
    assert ann.call("consenting/standing")["review"]["clauses"] == []


settings = dict(os.environ, ADMIN_EMAIL="admin@example.com", ADMIN_PASSWORD="a-password", SMTP="log")
with open("server.log", "w") as log:
    server = subprocess.Popen([os.environ["PROGRAM"]], env=settings, stdout=log, stderr=log)
try:
    play()
finally:
    server.terminate()
    server.wait()
for route, seconds in slowest.items():
    print(f"{route}: {seconds * 1000:.0f} ms")
