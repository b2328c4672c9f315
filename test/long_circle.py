#!/usr/bin/env python3
"""Runs a circle of 150 clauses through the built server. They're all removed and put back by one
Undo, and then removed for an edition and written afresh. It prints each route's slowest call."""
from served import add, new_customer, publish, run, slowest

CLAUSES = 150
FILLER = "You and we each accept that this applies as far as the law allows. " * 20


def clauses(lawyer):
    return [it["item"] for it in lawyer.call("drafting/workspace")["clauses"]]


def changes(lawyer):
    return [it["change"] for it in lawyer.call("publishing/plan")["changes"]]


def write_first(lawyer, text):
    item = clauses(lawyer)[1]
    edit = {"was": item["wording"], "now": dict(item["wording"], text=text)}
    lawyer.call("drafting/reword", id=item["id"], change=edit)


def remove_circle(lawyer):
    write_first(lawyer, FILLER)
    for item in reversed(clauses(lawyer)[1:]):
        lawyer.call("drafting/remove", seen=item)


def play(admin):
    ann = new_customer("ann")
    add(admin, "clause", "Staying", "This stays.")
    for number in range(CLAUSES):
        add(admin, "clause", f"Part {number}", FILLER + f"See [[Part {number - 1}]]." * (number > 0))
    write_first(admin, f"See [[Part {CLAUSES - 1}]].")
    publish(admin)
    ann.call("consenting/agree", seen=ann.call("consenting/standing")["offer"])
    published = clauses(admin)

    remove_circle(admin)
    titles = admin.call("publishing/undo", seen=changes(admin)[CLAUSES // 2])
    assert titles == [f"Part {number}" for number in range(CLAUSES)]
    assert clauses(admin) == published and changes(admin) == []

    remove_circle(admin)
    for change in changes(admin):
        admin.call("publishing/mark", seen=change, weight="minor")
    publish(admin)
    for number in range(CLAUSES):
        add(admin, "clause", f"Part {number}", "Written afresh.")
    publish(admin)
    pairs = [[now["id"], {"accepted": was["id"], "edition": 3}] for was, now in zip(published, clauses(admin))]
    assert ann.call("consenting/standing")["review"]["namesakes"] == pairs[1:]
    assert slowest["publishing/undo"] < 2


run(play)
