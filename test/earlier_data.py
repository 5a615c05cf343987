#!/usr/bin/env python3
"""Starts the built server on data from the last release that had no house rules.

To make that data again, run this with --write and with that release as PROGRAM.
"""
import re
import shutil
import sys
import tempfile
import time
from pathlib import Path

from helpers.server import Client, serving

SAVED = Path(__file__).resolve().parent / "before_house_rules"
NOWHERE = {"below": False, "above": False, "beside": False}


def write(log):
    admin = Client("admin")
    admin.call("floor_plan/add_floors", lowest=1, highest=2, per_floor=3, naming="letters")
    loft = {"label": "Loft", "spot": {"floor": 3, "position": 1, "width": 2}}
    admin.call("floor_plan/add", placement=loft)
    doors = {door["label"]: door["id"] for door in admin.call("building/doors")}
    people = {}
    for name, label in [("ann", "2B"), ("bo", "1B"), ("cy", "2A"), ("ed", "1A"), ("flo", "Loft")]:
        email = f"{name}@example.com"
        admin.call("people/invite", name=name, email=email, role=None, apartment_id=doors[label])
        time.sleep(3)
        code = re.findall(r"#([\w.-]+)", log.read_text())[-1]
        Client().call("reset/set_password", code=code, password="a-password")
        people[name] = Client(name)

    def ask(name, title, reach):
        subject = {"topic": "piano", "title": title, "details": "", "reach": reach}
        return people[name].call("requests/ask", subject=subject)

    def agree(name, request_id):
        ballot = people[name].call("requests/detail", id=request_id)["ballot"]
        people[name].call("answers/give", seen=ballot, choice="agree", note="")

    agree("cy", ask("ann", "A piano", "all_around"))
    cello = ask("cy", "A cello", "below")
    agree("ed", cello)
    admin.call("decisions/issue", seen=admin.call("requests/detail", id=cello)["basis"], note="")
    ask("bo", "A flute", "above")
    ask("ed", "A tuba", "beside")
    time.sleep(3)  # so that its mail is sent


def read_requests(admin):
    listed = admin.call("requests/list")
    return {it["subject"]["title"]: admin.call("requests/detail", id=it["id"]) for it in listed}


def directions(detail):
    return [side for side, is_asked in detail["summary"]["subject"]["reach"].items() if is_asked]


def awaited(detail):
    return [tile["label"] for tile in detail["diagram"] if tile["mark"] == "awaited"]


def check():
    admin = Client("admin")
    found = read_requests(admin)
    assert {title: directions(detail) for title, detail in found.items()} == {
        "A piano": ["below", "above", "beside"],
        "A cello": ["below"],
        "A flute": ["above"],
        "A tuba": ["beside"],
    }, found

    assert all(detail["rule_wording"] == "" for detail in found.values()), found
    rules = [row["rule"] for row in admin.call("house_rules/list")]
    assert rules == [{"wording": "", "reach": NOWHERE}] * 6, rules

    piano, cello = found["A piano"], found["A cello"]
    assert piano["summary"]["status"] == {"open": "waiting"}, piano
    assert awaited(piano) == ["Loft", "1B"], piano
    assert cello["summary"]["status"] == {"permitted": None}, cello

    # A saved request is listed under the next one from its apartment.
    assert all(it["history"] == {"newest": [], "left_over": 0} for it in found.values()), found
    cy = Client("cy")
    again = cy.call("requests/ask", subject=cello["summary"]["subject"])
    history = cy.call("requests/detail", id=again)["history"]
    assert history == {"newest": [cello["summary"]], "left_over": 0}, history


with tempfile.TemporaryDirectory() as folder:
    data = Path(folder) / "data"
    if sys.argv[1:] == ["--write"]:
        with serving(folder) as log:
            write(log)
        shutil.copytree(data, SAVED, ignore=shutil.ignore_patterns("earlier-pages", "*.room"))
    else:
        shutil.copytree(SAVED, data)
        with serving(folder):
            check()
