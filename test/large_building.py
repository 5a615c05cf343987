#!/usr/bin/env python3
"""Runs the built server with the largest floor plan and years of requests, and times its screens."""
import tempfile
import time

from helpers.server import Client, serving

REQUESTS = 1000
MESSAGES = 1000
ALL_AROUND = {"below": True, "above": True, "beside": True}
admin = Client()
call = admin.call


def timed(path, **arguments):
    start = time.monotonic()
    result = call(path, **arguments)
    print(f"{path}: {time.monotonic() - start:.3f} s")
    return result


def seen(part, request_id):
    return call("requests/detail", id=request_id)[part]


def fill_and_read():
    admin.sign_in("admin@example.com")
    timed("floor_plan/add_floors", lowest=-9, highest=200, per_floor=40, naming="numbers")
    doors = {door["label"]: door["id"] for door in timed("building/doors")}
    assert len(doors) == 210 * 40

    admin_id = call("people/list")[0]["id"]
    call("residents/move_in", apartment_id=doors["1220"], person_id=admin_id)
    for label in ["1120", "1219", "1220", "1321"]:
        email = f"{label}@example.com"
        call("people/invite", name=label, email=email, role="resident", apartment_id=doors[label])

    blank = {"wording": "", "reach": {}}
    rule = {"wording": "x" * 2000, "reach": {"above": True}}
    timed("house_rules/change", topic="piano", seen=blank, rule=rule)
    timed("house_rules/list")
    assert len(timed("diagrams/previews")) == 8

    # An open request costs more to list than a closed one, so all of them are left open.
    subject = {"topic": "piano", "title": "A piano", "details": "x" * 2000, "reach": rule["reach"]}
    for _ in range(REQUESTS):
        request_id = call("requests/ask", subject=subject)

    # One of them is given a direction, and then the rule gives each whatever it lacks.
    timed("directions/add", request_id=request_id, reach={"below": True}, note="x" * 2000)
    strict = {**rule, "reach": ALL_AROUND}
    timed("house_rules/change", topic="piano", seen=rule, rule=strict)
    timed("house_rules/change", topic="piano", seen=strict, rule=rule)
    assert all(it["subject"]["reach"] == ALL_AROUND for it in call("requests/list"))

    assert len(timed("requests/list")) == REQUESTS
    assert len(timed("overview/cards")) == REQUESTS
    detail = timed("requests/detail", id=request_id)
    basis, history = detail["basis"], detail["history"]
    assert (len(history["newest"]), history["left_over"]) == (5, REQUESTS - 6), history
    assert (basis["asked"], basis["vacant"]) == (["1120", "1219"], ["1221", "1320"]), basis

    # The admin gets a permission, moves next door and answers from there.
    permit_id = call("requests/ask", subject=subject)
    call("decisions/issue", seen=seen("basis", permit_id), answers_seen=0, note="")
    timed("residents/move_out", apartment_id=doors["1220"], person_id=admin_id)
    timed("residents/move_in", apartment_id=doors["1221"], person_id=admin_id)
    timed("answers/give", seen=seen("ballot", request_id), choice="refuse", note="x" * 2000)

    # A long conversation is counted, and each message goes to the managers too.
    ballot = seen("ballot", request_id)
    for _ in range(MESSAGES):
        call("conversation/write", request_id=request_id, note="x" * 2000)
    timed("conversation/write", request_id=request_id, note="x" * 2000)
    timed("answers/give", seen=ballot, choice="refuse", note="x" * 2000)
    timed("decisions/decline", seen=seen("basis", request_id), answers_seen=2, note="x" * 2000)

    # It lapses when the last of its household is taken out.
    housemate = next(person for person in call("people/list") if person["home"] == "1220")
    timed("people/withdraw", id=housemate["id"])
    assert seen("basis", permit_id)["status"] == "lapsed"
    timed("decisions/revoke", seen=seen("basis", permit_id), note="x" * 2000)


with tempfile.TemporaryDirectory() as folder, serving(folder):
    fill_and_read()
