#!/usr/bin/env python3
"""Runs the built server with the largest floor plan and years of requests, and times its screens."""
import http.client
import json
import os
import subprocess
import tempfile
import time
import uuid

PORT = int(os.environ["PORT"])
REQUESTS = 1000
ALL_AROUND = {"below": True, "above": True, "beside": True}
cookie = ""


def call(path, **arguments):
    global cookie
    connection = http.client.HTTPConnection("127.0.0.1", PORT, timeout=60)
    headers = {
        "Content-Type": "application/json",
        "Idempotency-Key": str(uuid.uuid4()),
        "Origin": f"http://127.0.0.1:{PORT}",
        "Cookie": cookie,
    }
    connection.request("POST", f"/_calls/{path}", json.dumps(arguments), headers)
    reply = connection.getresponse()
    body = reply.read()
    connection.close()
    assert reply.status == 200, (path, reply.status, body)
    cookie = reply.getheader("Set-Cookie", cookie).split(";")[0]
    return json.loads(body)


def timed(path, **arguments):
    start = time.monotonic()
    result = call(path, **arguments)
    print(f"{path}: {time.monotonic() - start:.3f} s")
    return result


def seen(part, request_id):
    return call("requests/detail", id=request_id)[part]


def sign_in():
    for _ in range(300):
        try:
            return call("account/sign_in", email="admin@example.com", password="a-password")
        except ConnectionRefusedError:
            time.sleep(0.1)
    raise TimeoutError("the server didn't start")


def fill_and_read():
    sign_in()
    timed("floor_plan/add_floors", lowest=-9, highest=200, per_floor=40, naming="numbers")
    doors = {door["label"]: door["id"] for door in timed("building/doors")}
    assert len(doors) == 210 * 40

    admin_id = call("people/list")[0]["id"]
    call("residents/move_in", apartment_id=doors["1220"], person_id=admin_id)
    for label in ["1120", "1219", "1220", "1321"]:
        email = f"{label}@example.com"
        call("people/invite", name=label, email=email, role="resident", apartment_id=doors[label])

    # An open request costs more to list than a closed one, so all of them are left open.
    subject = {"topic": "piano", "title": "A piano", "details": "x" * 2000, "reach": ALL_AROUND}
    for _ in range(REQUESTS):
        request_id = call("requests/ask", subject=subject)

    assert len(timed("requests/list")) == REQUESTS
    assert len(timed("overview/cards")) == REQUESTS
    basis = timed("requests/detail", id=request_id)["basis"]
    assert (basis["asked"], basis["vacant"]) == (["1120", "1219"], ["1221", "1320"]), basis

    # The admin gets a permission, moves next door and answers from there.
    permit_id = call("requests/ask", subject={**subject, "reach": {"above": True}})
    call("decisions/issue", seen=seen("basis", permit_id), note="")
    timed("residents/move_out", apartment_id=doors["1220"], person_id=admin_id)
    timed("residents/move_in", apartment_id=doors["1221"], person_id=admin_id)
    timed("answers/give", seen=seen("ballot", request_id), choice="refuse", note="x" * 2000)

    # It lapses when the last of its household is taken out.
    housemate = next(person for person in call("people/list") if person["home"] == "1220")
    timed("people/withdraw", id=housemate["id"])
    assert seen("basis", permit_id)["status"] == "lapsed"
    timed("decisions/revoke", seen=seen("basis", permit_id), note="x" * 2000)


with tempfile.TemporaryDirectory() as folder, open(f"{folder}/log", "w") as log:
    settings = {"ADMIN_EMAIL": "admin@example.com", "ADMIN_PASSWORD": "a-password", "SMTP": "log"}
    environment = {**os.environ, **settings, "DATA": f"{folder}/data"}
    server = subprocess.Popen([os.environ["PROGRAM"]], env=environment, stdout=log, stderr=log)
    try:
        fill_and_read()
    finally:
        server.terminate()
        server.wait()
