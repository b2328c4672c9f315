#!/usr/bin/env python3
"""Runs long terms through the built server: 150 clauses, a chain of 100 definitions, a clause of the
greatest length, and a customer who misses 30 editions. It prints each route's slowest call."""
from served import add, amend, has_had_mail, logged_from_now, new_customer, publish, run, wait_for

DEFINITIONS, CLAUSES, EDITIONS = 100, 150, 30
FILLER = "You and we each accept that this applies as far as the law allows. " * 20


def write_terms(lawyer):
    for number in range(DEFINITIONS):
        add(lawyer, "definition", f"Term {number}", f"means Term {number - 1}, and more.")
    for number in range(CLAUSES):
        # Every other clause relies on the first definition, through all the rest.
        add(lawyer, "clause", f"Part {number}", FILLER + f"Term {DEFINITIONS - 1}." * (number % 2))
    add(lawyer, "clause", "The longest", "é" * 20_000)


def play(admin):
    ann = new_customer("ann")
    write_terms(admin)
    publish(admin)
    ann.call("consenting/agree", seen=ann.call("consenting/standing")["offer"])
    for edition in range(EDITIONS):
        first = admin.call("drafting/workspace")["definitions"][0]["item"]
        amend(admin, first, f"means {edition} things.")
        log = logged_from_now()
        publish(admin, summary="é" * 1_000)

    wait_for(lambda: has_had_mail(ann) and f"{CLAUSES}. Part {CLAUSES - 1}" in log())

    standing = ann.call("consenting/standing")
    due = standing["review"]["clauses"]
    assert len(due) == CLAUSES // 2 == admin.call("customers/list")[0]["due_count"]
    assert all(len(clause["reasons"]) == EDITIONS for clause in due)
    assert len(due[0]["reasons"][0]["trail"]) == DEFINITIONS
    ann.call("declining/decline", seen=standing["offer"], reason="é" * 500)
    assert admin.call("customers/list")[0]["status"] == "declined"
    ann.call("consenting/agree", seen=standing["offer"])
    assert ann.call("consenting/standing")["review"]["clauses"] == []


run(play)
