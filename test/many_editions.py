#!/usr/bin/env python3
"""Publishes 200 editions of 150 clauses and a chain of 100 definitions, and leaves a customer on
each. A lawyer's screens have to load within 2 seconds, with the right counts, and each
customer has to have a notice of every edition that they've missed."""
import random, time
from served import add, amend, has_had_mail, new_customer, publish, run, set_deadline, slowest, wait_for

DEFINITIONS, CLAUSES, EDITIONS = 100, 150, 200
FILLER = "You and we each accept that this applies as far as the law allows. " * 8


def used_by(clause):
    return clause * DEFINITIONS // CLAUSES


def changed_in(edition):
    return edition * 37 % DEFINITIONS


def due_count(accepted, latest):
    """A clause relies on the last definition that it names, and on all those before that."""
    first = min(map(changed_in, range(accepted + 1, latest + 1)), default=DEFINITIONS)
    return sum(used_by(clause) >= first for clause in range(CLAUSES))


def load(person, *routes, **arguments):
    began = time.monotonic()
    replies = [person.call(route, **arguments) for route in routes]
    seconds = time.monotonic() - began
    assert seconds < 2, f"{routes} took {seconds:.1f} seconds"
    return replies[-1]


def play(admin):
    # Neither the order of the chain nor the number of mentions may make the search slow.
    for number in random.Random(1).sample(range(DEFINITIONS), DEFINITIONS):
        add(admin, "definition", f"Term {number}", f"means Term {number - 1}, and more.")
    for number in range(CLAUSES):
        names = ", ".join(f"Term {it}" for it in range(used_by(number), -1, -10))
        add(admin, "clause", f"Part {number}", f"{FILLER}See {names}.")
    items = {it["item"]["wording"]["title"]: it["item"] for it in admin.call("drafting/workspace")["definitions"]}

    def prepare(edition):
        number = changed_in(edition)
        amend(admin, items[f"Term {number}"], f"means Term {number - 1}, and {edition} more.")

    customers = {}
    for edition in range(1, EDITIONS + 1):
        publish(admin)
        customer = customers[edition] = new_customer(f"customer{edition}")
        customer.call("consenting/agree", seen=customer.call("consenting/standing")["offer"])
        prepare(edition + 1)

    for route in ["drafting/workspace", "editions/list", "people/list"]:
        load(admin, route)
    load(admin, "editions/whole", number=1)
    load(admin, "previews/as_customer", accepted=EDITIONS)
    everyone = load(admin, "customers/list")
    load(admin, "customers/record", id=everyone[0]["id"])

    register = {it["accepted"]: it["due_count"] for it in everyone}
    assert register == {edition: due_count(edition, EDITIONS) for edition in customers}
    audiences = load(admin, "publishing/plan", "previews/audiences")
    counts = {it["accepted"]: it["due_count"] for it in audiences}
    assert counts == {edition: due_count(edition, EDITIONS + 1) for edition in customers}
    for edition in [1, *range(EDITIONS - 10, EDITIONS + 1)]:
        shown = customers[edition].call("consenting/standing")["review"]["clauses"]
        assert len(shown) == register[edition]

    furthest_behind = next(it for it in everyone if it["accepted"] == 1)
    set_deadline(admin, furthest_behind["id"], 365)
    [given] = customers[1].call("new_deadlines/record")
    moved = [it for it in load(admin, "customers/list") if it not in everyone]
    assert moved == [dict(furthest_behind, deadline=given["deadline"])]

    for route in ["publishing/publish", "customers/record", "new_deadlines/set"]:
        assert slowest[route] < 2, route
    for edition in range(1, EDITIONS):
        noticed = [it["edition"] for it in customers[edition].call("notices/record")]
        assert noticed == list(range(EDITIONS, edition, -1))
        wait_for(lambda: has_had_mail(customers[edition]))


run(play)
