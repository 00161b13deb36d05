#!/usr/bin/env python3
# Runs a large agency through the built server: 200 settings and 1,000 clients, nine in ten of
# which have an exception with the longest value and reason. Its preview has to fit in a request.
# They're all on a package that gives every other setting the longest value.
import http.client
import json
import os
import subprocess
import tempfile
import time
import uuid

CLIENTS, SETTINGS = 1000, 200
ADMIN = {"email": "admin@example.com", "password": "a-long-test-password"}


class Browser:
    def __init__(self):
        self.connection = http.client.HTTPConnection("127.0.0.1", int(os.environ["PORT"]), timeout=60)
        self.cookie = ""

    def wait_for_server(self):
        for _ in range(300):
            try:
                return self.connection.connect()
            except OSError:
                time.sleep(0.1)
        raise SystemExit("The server didn't start.")

    def request(self, method, path, body, headers):
        self.connection.request(method, path, body, {"cookie": self.cookie, **headers})
        reply = self.connection.getresponse()
        text = reply.read()
        assert reply.status in (200, 204), (path, reply.status, text[:200])
        if cookies := reply.headers.get_all("set-cookie"):
            self.cookie = "; ".join(cookie.split(";")[0] for cookie in cookies)
        return text

    def call(self, export, **arguments):
        body = json.dumps(arguments, ensure_ascii=False).encode()
        headers = {
            "content-type": "application/json",
            "origin": os.environ["URL"].rstrip("/"),
            "idempotency-key": str(uuid.uuid4()),
        }
        return json.loads(self.request("POST", f"/_calls/{export}", body, headers) or "null")

    def timed(self, export, **arguments):
        start = time.monotonic()
        result = self.call(export, **arguments)
        print(f"{export}: {time.monotonic() - start:.3f} s")
        return result


def fill(admin):
    keys = ["logo.png"] + [f"setting.{number}" for number in range(1, SETTINGS)]
    for key in keys:
        details = {"title": key, "kind": "text"}
        admin.call("settings/add", new={"key": key, "details": details, "default": "old"})
    package = admin.call("packages/add", details={"name": "Pro"})
    for key in keys[1:]:
        proposal = {"package": {"package_id": package, "value": {"text": "ż" * 300}}}
        admin.call("previews/save", seen=admin.call("previews/of", key=key, proposal=proposal))
    for number in range(CLIENTS):
        client = admin.call("clients/add", name=f"Sklep {number}", package_id=package)
        if number % 10:
            change = {"was": None, "now": {"typed": "ż" * 300, "reason": "ż" * 500}}
            admin.call("exceptions/save", client_id=client, key="logo.png", change=change)


def check(admin):
    preview = admin.timed("previews/of", key="logo.png", proposal={"default": {"text": "new"}})
    reached = {row["client"]["id"] for row in preview["effects"] if row["outcome"] == "reached"}
    assert len(reached) == CLIENTS // 10
    admin.timed("previews/save", seen=preview)
    values = admin.timed("final_values/of_setting", key="logo.png")
    assert {row["client"]["id"] for row in values if row["written"] == "new"} == reached
    assert len(admin.timed("settings/list")) == SETTINGS
    assert len(admin.timed("clients/list")) == CLIENTS
    assert admin.timed("matrix/page", query={})["page"]["total"] == CLIENTS

    # A key can look like a file's name, and its address still has to give the page.
    page = admin.request("GET", "/settings/logo.png", None, {"accept": "text/html"})
    assert b"Settings register" in page


settings = {"ADMIN_EMAIL": ADMIN["email"], "ADMIN_PASSWORD": ADMIN["password"]}

# Thousands of syncs to a real disk would hold up the scripts that run beside this one.
in_memory = "/dev/shm" if os.access("/dev/shm", os.W_OK) else None
with tempfile.TemporaryDirectory(dir=in_memory) as data:
    environment = {**os.environ, **settings, "DATA": f"{data}/data"}
    server = subprocess.Popen([os.environ["PROGRAM"]], env=environment, stderr=subprocess.DEVNULL)
    try:
        admin = Browser()
        admin.wait_for_server()
        admin.call("account/sign_in", **ADMIN)
        fill(admin)
        check(admin)
    finally:
        server.terminate()
        server.wait()
