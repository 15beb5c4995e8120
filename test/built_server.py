"""Runs the built server for the scripts beside this file, and calls it as the page would."""
import contextlib
import http.client
import json
import os
import subprocess
import time
import uuid

PORT = int(os.environ["PORT"])
PASSWORD = "a-long-password"
# Inviting someone needs these. Nothing listens there, so no mail goes out.
MAIL = {"SMTP": "127.0.0.1:1", "MAIL_FROM": "app@example.com", "SITE_URL": "https://app.example"}


class Client:
    def __init__(self):
        self.connection = http.client.HTTPConnection("127.0.0.1", PORT, timeout=60)
        self.cookie = ""

    def call(self, export, **arguments):
        headers = {
            "Content-Type": "application/json",
            "Origin": f"http://127.0.0.1:{PORT}",
            "Idempotency-Key": str(uuid.uuid4()),
            "Cookie": self.cookie,
        }
        self.connection.request("POST", f"/_calls/{export}", json.dumps(arguments), headers)
        reply = self.connection.getresponse()
        body = reply.read()
        assert reply.status == 200, (export, reply.status, body)
        self.cookie = reply.getheader("Set-Cookie", self.cookie).split(";")[0]
        return json.loads(body or "null")

    def timed(self, export, **arguments):
        began = time.monotonic()
        result = self.call(export, **arguments)
        print(f"{export}: {(time.monotonic() - began) * 1000:.0f} ms")
        return result


def sign_in(who):
    for _ in range(300):
        with contextlib.suppress(ConnectionError):
            client = Client()
            client.call("account/sign_in", email=f"{who}@example.com", password=PASSWORD)
            return client
        time.sleep(0.1)
    raise TimeoutError("the server didn't start")


@contextlib.contextmanager
def serving(folder, admin="admin"):
    settings = {"DATA": folder, "ADMIN_EMAIL": f"{admin}@example.com", "ADMIN_PASSWORD": PASSWORD}
    settings |= MAIL
    server = subprocess.Popen(
        [os.environ["PROGRAM"]], env=os.environ | settings, stderr=subprocess.DEVNULL
    )
    try:
        yield sign_in(admin)
    finally:
        server.terminate()
        server.wait()
