#!/usr/bin/env python3
"""Starts a fresh copy of the project in each way that README.md gives, and invites someone.

It builds the app from nothing and uses README.md's own ports, so the gate doesn't run it.
"""
import contextlib
import json
import os
import re
import shutil
import signal
import subprocess
import tempfile
import time
import urllib.request
from pathlib import Path

PROJECT = Path(__file__).resolve().parent.parent


def wait_for(what, find, seconds=20):
    deadline = time.monotonic() + seconds
    while time.monotonic() < deadline:
        with contextlib.suppress(OSError):
            if found := find():
                return found
        time.sleep(0.2)
    raise TimeoutError(f"gave up waiting for {what}")


@contextlib.contextmanager
def running(command, **options):
    process = subprocess.Popen(command, shell=True, start_new_session=True, **options)
    try:
        yield process
    finally:
        os.killpg(process.pid, signal.SIGTERM)
        process.wait()
        time.sleep(2)  # for its children


class Tab:
    """Drives Chromium by its DevTools protocol."""

    def __init__(self, chromium):
        self.chromium, self.session = chromium, {}
        target = self.send("Target.createTarget", url="about:blank")
        self.session = self.send("Target.attachToTarget", flatten=True, **target)

    def send(self, method, **params):
        call = {"id": 1, "method": method, "params": params, **self.session}
        self.chromium.stdin.write(json.dumps(call).encode() + b"\0")
        self.chromium.stdin.flush()
        while True:
            reply = json.loads(b"".join(iter(lambda: self.chromium.stdout.read(1).strip(b"\0"), b"")))
            if "id" in reply:
                return reply.get("result", {})

    def visit(self, address):
        self.send("Page.navigate", url=address)
        time.sleep(2)  # for its scripts

    def find(self, selector, text, then=""):
        script = f"""[...document.querySelectorAll({json.dumps(selector)})]
            .filter(it => it.innerText.trim() == {json.dumps(text)}).map(it => {{ {then} }}).length"""
        found = lambda: self.send("Runtime.evaluate", expression=script).get("result", {}).get("value")
        wait_for(f'"{text}"', found)

    def click(self, text):
        self.find("a, button", text, "it.click()")

    def type(self, label, text):
        self.find("label", label, "it.control.focus()")
        self.send("Input.insertText", text=text)

    def sign_in(self, email, password):
        self.type("Email", email)
        self.type("Password", password)
        self.click("Sign in")


def invite_gil(tab, address, settings, log):
    tab.visit(address)
    tab.sign_in(settings["ADMIN_EMAIL"], settings["ADMIN_PASSWORD"])
    tab.click("People")
    tab.click("Invite someone")
    tab.type("Their name", "Gil")
    tab.type("Their email", "gil@example.com")
    tab.click("Invite")

    link = wait_for("the mail", lambda: re.search(r"http\S+/reset#[\w.-]+", log.read_text()))[0]
    assert link.startswith(f"{address}/"), f"the app is at {address}, but its mail links to {link}"
    tab.visit(link)
    tab.find("h1", "Choose a password")
    tab.type("Password", "gils-own-password")
    tab.click("Set password")
    tab.click("Sign in with it")
    tab.sign_in("gil@example.com", "gils-own-password")
    tab.find("h1", "Hello, Gil")


def follow(command, address):
    with tempfile.TemporaryDirectory() as name:
        folder, log = Path(name) / "copy", Path(name) / "log"
        for path in subprocess.check_output(["git", "ls-files"], cwd=PROJECT, text=True).splitlines():
            (folder / path).parent.mkdir(parents=True, exist_ok=True)
            shutil.copy(PROJECT / path, folder / path)

        browser = (
            f"exec chromium --headless --no-sandbox --remote-debugging-pipe --user-data-dir={name}/browser"
            " 3<&0 4>&1 >/dev/null 2>&1"
        )
        with (
            open(log, "w") as output,
            running(command, cwd=folder, stdin=subprocess.DEVNULL, stdout=output, stderr=output),
            running(browser, stdin=subprocess.PIPE, stdout=subprocess.PIPE) as chromium,
        ):
            wait_for("the app", lambda: urllib.request.urlopen(f"{address}/healthz"), seconds=600)
            invite_gil(Tab(chromium), address, dict(re.findall(r"(\w+)=(\S+)", command)), log)


readme = (PROJECT / "README.md").read_text()
ways = re.findall(r"^    (.*stet run.*)\n\n.*?(http://[\d.]+:\d+)", readme, re.M)
assert len(ways) == len(re.findall(r"^    .*stet run", readme, re.M)) > 0, "say where each opens"
for command, address in ways:
    follow(command, address)
    print(f"passed: {command}")
