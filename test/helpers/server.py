"""Starts the built server for a script, and calls it as the page would."""
import contextlib
import http.client
import json
import os
import subprocess
import time
import uuid
from pathlib import Path

PORT = int(os.environ["PORT"])


@contextlib.contextmanager
def serving(folder):
    """Runs the server on folder/data, and gives the path of its log, where its mail goes too."""
    settings = {"ADMIN_EMAIL": "admin@example.com", "ADMIN_PASSWORD": "a-password", "SMTP": "log"}
    environment = {**os.environ, **settings, "DATA": f"{folder}/data"}
    path = Path(folder) / "log"
    with open(path, "w") as log:
        server = subprocess.Popen([os.environ["PROGRAM"]], env=environment, stdout=log, stderr=log)
        try:
            yield path
        finally:
            server.terminate()
            server.wait()


class Client:
    """Someone who is signed in as name@example.com, or else a visitor."""

    def __init__(self, name=None):
        self.cookie = ""
        if name:
            self.sign_in(f"{name}@example.com")

    def sign_in(self, email):
        for _ in range(300):
            try:
                return self.call("account/sign_in", email=email, password="a-password")
            except ConnectionRefusedError:
                time.sleep(0.1)
        raise TimeoutError("the server didn't start")

    def call(self, path, /, **arguments):
        connection = http.client.HTTPConnection("127.0.0.1", PORT, timeout=60)
        headers = {
            "Content-Type": "application/json",
            "Idempotency-Key": str(uuid.uuid4()),
            "Origin": f"http://127.0.0.1:{PORT}",
            "Cookie": self.cookie,
        }
        connection.request("POST", f"/_calls/{path}", json.dumps(arguments), headers)
        reply = connection.getresponse()
        body = reply.read()
        connection.close()
        assert reply.status == 200, (path, reply.status, body)
        self.cookie = reply.getheader("Set-Cookie", self.cookie).split(";")[0]
        return json.loads(body)
