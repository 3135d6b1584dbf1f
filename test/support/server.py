"""Starts the built server for a script, and calls it."""
import contextlib
import json
import os
import subprocess
import time
import urllib.request

ADMIN = {"email": "admin@example.com", "password": "a-long-test-password"}


class Client:
    def __init__(self):
        self.address = os.environ["URL"]
        self.opener = urllib.request.build_opener(
            urllib.request.ProxyHandler({}), urllib.request.HTTPCookieProcessor()
        )

    def wait_for_server(self):
        for _ in range(600):
            with contextlib.suppress(OSError), self.opener.open(f"{self.address}/healthz"):
                return
            time.sleep(0.1)
        raise TimeoutError("the server didn't start")

    def call(self, export, **arguments):
        headers = {"content-type": "application/json", "origin": self.address}
        body = json.dumps(arguments).encode()
        request = urllib.request.Request(f"{self.address}/_calls/{export}", body, headers)
        with self.opener.open(request, timeout=60) as reply:
            return json.loads(reply.read() or "null")


@contextlib.contextmanager
def admin_of_server(folder):
    settings = {
        "DATA": f"{folder}/data",
        "SMTP": "log",
        "ADMIN_EMAIL": ADMIN["email"],
        "ADMIN_PASSWORD": ADMIN["password"],
    }
    server = subprocess.Popen([os.environ["PROGRAM"]], env=os.environ | settings)
    try:
        admin = Client()
        admin.wait_for_server()
        admin.call("account/sign_in", **ADMIN)
        yield admin
    finally:
        server.kill()
        server.wait()
