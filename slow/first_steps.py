#!/usr/bin/env python3
"""Starts a fresh copy of the project in each way that README.md gives, and follows its example.

The steps are read from README.md itself, by the patterns in `follow_example`. This builds the app
from nothing and uses README.md's own ports, so the gate doesn't run it.
"""
import calendar
import contextlib
import datetime
import json
import os
import re
import shutil
import signal
import subprocess
import tempfile
import time
import urllib.request
from pathlib import Path

PROJECT = Path(__file__).resolve().parent.parent
README = (PROJECT / "README.md").read_text()


def wait_for(what, find, seconds=20):
    deadline = time.monotonic() + seconds
    while time.monotonic() < deadline:
        with contextlib.suppress(OSError):
            if found := find():
                return found
        time.sleep(0.2)
    raise TimeoutError(f"gave up waiting for {what}")


@contextlib.contextmanager
def running(command, **options):
    process = subprocess.Popen(command, shell=True, start_new_session=True, **options)
    try:
        yield process
    finally:
        os.killpg(process.pid, signal.SIGTERM)
        process.wait()
        time.sleep(2)  # for its children


class Tab:
    """Drives Chromium by its DevTools protocol."""

    def __init__(self, chromium):
        self.chromium, self.session = chromium, {}
        target = self.send("Target.createTarget", url="about:blank")
        self.session = self.send("Target.attachToTarget", flatten=True, **target)

    def send(self, method, **params):
        call = {"id": 1, "method": method, "params": params, **self.session}
        self.chromium.stdin.write(json.dumps(call).encode() + b"\0")
        self.chromium.stdin.flush()
        while True:
            reply = json.loads(b"".join(iter(lambda: self.chromium.stdout.read(1).strip(b"\0"), b"")))
            if "id" in reply:
                return reply.get("result", {})

    def visit(self, address):
        self.send("Page.navigate", url=address)
        time.sleep(2)  # for its scripts

    def evaluate(self, script):
        reply = self.send("Runtime.evaluate", expression=script, returnByValue=True)
        return reply.get("result", {}).get("value")

    def texts(self, selector):
        return self.evaluate(f"[...document.querySelectorAll('{selector}')].map(it => it.textContent)")

    def expect(self, text):
        wait_for(f'"{text}"', lambda: text in (self.evaluate("document.body.textContent") or ""))

    def click(self, name):
        """Clicks with the mouse, so the control has to be there, with nothing over it."""
        script = f"""[...document.querySelectorAll("a, button, summary, label")]
            .filter(it => [it.ariaLabel, it.innerText.trim().split("\\n")[0].trim()].includes({json.dumps(name)}))
            .flatMap(it => {{
                it.scrollIntoView({{block: "center"}})
                const box = it.getBoundingClientRect()
                const x = box.x + box.width / 2, y = box.y + box.height / 2
                return it.contains(document.elementFromPoint(x, y)) ? [{{x, y}}] : []
            }}).at(-1)"""
        point = wait_for(f'"{name}"', lambda: self.evaluate(script))
        for kind in ["mousePressed", "mouseReleased"]:
            self.send("Input.dispatchMouseEvent", type=kind, button="left", clickCount=1, **point)
        time.sleep(1)  # for whatever that opens

    def type(self, label, text):
        self.click(label)
        self.evaluate("document.activeElement.select()")
        self.send("Input.insertText", text=text)

    def sign_in(self, email, password):
        self.type("Email", email)
        self.type("Password", password)
        self.click("Sign in")


def invitation(email, address, log):
    pattern = re.escape(email) + r"[^#]*?(http\S+/reset#[\w.-]+)"
    link = wait_for(f"the mail to {email}", lambda: re.search(pattern, log.read_text()))[1]
    assert link.startswith(f"{address}/"), f"the app is at {address}, but its mail links to {link}"
    return link


def follow_example(tab, address, log):
    deeds = {
        r"Sign in as `([^`]+)` with `([^`]+)`": tab.sign_in,
        r"link that was mailed to `([^`]+)`": lambda to: tab.visit(invitation(to, address, log)),
        r"`([^`]+)` in \*\*(.+?)\*\*": lambda text, label: tab.type(label, text),
        r"\*\*(.+?)\*\*": tab.click,
        r'"(.+?)"': tab.expect,
    }
    example = README[README.index("\n1. ") : README.index("\n|")]
    tab.visit(address)
    for words in re.finditer("|".join(deeds), example):
        pattern = next(it for it in deeds if re.fullmatch(it, words[0]))
        deeds[pattern](*re.fullmatch(pattern, words[0]).groups())


def check_permit(tab):
    today = datetime.datetime.now(datetime.timezone.utc).date()
    year, month = today.year + today.month // 12, today.month % 12 + 1
    last_day = datetime.date(year, month, min(today.day, calendar.monthrange(year, month)[1]))
    in_words = lambda day: f"{day:%B} {day.day}, {day.year}"

    terms, values = (row.split(" | ") for row in re.findall(r"^\| (.*) \|$", README, re.M))
    described = dict(zip(terms, (it.replace("with today's date", in_words(today)) for it in values)))
    shown = dict(zip(tab.texts(".permit dt"), tab.texts(".permit dd")))
    assert shown == {"Last day": in_words(last_day), **described}, shown


def follow(command, address):
    with tempfile.TemporaryDirectory() as name:
        folder, log = Path(name) / "copy", Path(name) / "log"
        for path in subprocess.check_output(["git", "ls-files"], cwd=PROJECT, text=True).splitlines():
            (folder / path).parent.mkdir(parents=True, exist_ok=True)
            shutil.copy(PROJECT / path, folder / path)

        browser = (
            f"exec chromium --headless --no-sandbox --remote-debugging-pipe --user-data-dir={name}/browser"
            " 3<&0 4>&1 >/dev/null 2>&1"
        )
        with (
            open(log, "w") as output,
            running(command, cwd=folder, stdin=subprocess.DEVNULL, stdout=output, stderr=output),
            running(browser, stdin=subprocess.PIPE, stdout=subprocess.PIPE) as chromium,
        ):
            wait_for("the app", lambda: urllib.request.urlopen(f"{address}/healthz"), seconds=600)
            tab = Tab(chromium)
            follow_example(tab, address, log)
            check_permit(tab)


ways = re.findall(r"^    (.*stet run.*)\n\n.*?(http://[\d.]+:\d+)", README, re.M)
assert len(ways) == len(re.findall(r"^    .*stet run", README, re.M)) > 0, "say where each opens"
for command, address in ways:
    follow(command, address)
    print(f"passed: {command}")
