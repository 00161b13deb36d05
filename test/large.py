#!/usr/bin/env python3
# Runs a large agency through the built server: 200 settings and 1,500 clients, nine in ten of
# which have an exception with the longest value and reason. Its preview has to fit in a request.
# They're all on a package that gives every other setting the longest value. Every export has to
# work at that size, within a request's limits. slow/many_exceptions.sh raises EXCEPTIONS.
# A second register then has the largest previews that there can be, and a third the largest release.
# A fourth has a leftover in each of 1,500 packages.
import contextlib
import http.client
import json
import os
import re
import subprocess
import tempfile
import threading
import time
import uuid
from pathlib import Path

CLIENTS, SETTINGS = 1500, 200
EXCEPTIONS = int(os.environ.get("EXCEPTIONS", 1))  # for each client that has any
KEYS = ["logo.png"] + [f"setting.{number}" for number in range(1, SETTINGS)]
REVIEW_DAY = "2999-01-01"
WIDEST = "😀"  # No character takes more bytes.
ADMIN = {"email": "admin@example.com", "password": "a-long-test-password"}


class Refused(Exception):
    pass


class Browser:
    def __init__(self):
        self.connection = http.client.HTTPConnection("127.0.0.1", int(os.environ["PORT"]), timeout=60)
        self.cookie = ""
        self.called = set()

    def wait_for_server(self):
        for _ in range(300):
            try:
                return self.connection.connect()
            except OSError:
                time.sleep(0.1)
        raise SystemExit("The server didn't start.")

    def request(self, method, path, body, headers):
        self.connection.request(method, path, body, {"cookie": self.cookie, **headers})
        reply = self.connection.getresponse()
        text = reply.read()
        if reply.status not in (200, 204):
            raise Refused(path, reply.status, text[:200])
        if cookies := reply.headers.get_all("set-cookie"):
            self.cookie = "; ".join(cookie.split(";")[0] for cookie in cookies)
        return text

    def call(self, export, **arguments):
        self.called.add(export)
        body = json.dumps(arguments, ensure_ascii=False).encode()
        headers = {
            "content-type": "application/json",
            "origin": os.environ["URL"].rstrip("/"),
            "idempotency-key": str(uuid.uuid4()),
        }
        return json.loads(self.request("POST", f"/_calls/{export}", body, headers) or "null")

    def timed(self, export, **arguments):
        start = time.monotonic()
        result = self.call(export, **arguments)
        print(f"{export}: {time.monotonic() - start:.3f} s")
        return result


def fill(admin):
    for key in KEYS:
        details = {"title": key, "kind": "text"}
        admin.call("settings/add", new={"key": key, "details": details, "default": "old"})
    package = admin.call("packages/add", details={"name": "Pro"})
    for key in KEYS[1:]:
        proposal = {"package": {"package_id": package, "value": {"text": "ż" * 300}}}
        admin.call("previews/save", seen=admin.call("previews/of", key=key, proposal=proposal))
    for number in range(CLIENTS):
        client = admin.call("clients/add", name=f"Sklep {number}", package_id=package)
        if number % 10:
            for key in KEYS[:EXCEPTIONS]:
                terms = {"typed": WIDEST * 300, "reason": WIDEST * 500, "review_on": REVIEW_DAY}
                admin.call("exceptions/save", client_id=client, key=key, change={"was": None, "now": terms})
    return client, package


def check(admin):
    preview = admin.timed("previews/of", key="logo.png", proposal={"default": {"text": "new"}})
    reached = {row["client"]["id"] for row in preview["effects"] if row["outcome"] == "reached"}
    assert len(reached) == CLIENTS // 10
    admin.timed("previews/save", seen=preview)
    values = admin.timed("final_values/of_setting", key="logo.png")
    assert {row["client"]["id"] for row in values if row["written"] == "new"} == reached
    assert len(admin.timed("settings/list")) == SETTINGS
    assert len(admin.timed("clients/list")) == CLIENTS
    assert admin.timed("matrix/page", query={})["page"]["total"] == CLIENTS

    # A key can look like a file's name, and its address still has to give the page.
    page = admin.request("GET", "/settings/logo.png", None, {"accept": "text/html"})
    assert b"Settings register" in page


# Everyone starts here, so what it's sent mustn't grow with the number of exceptions.
def check_overview(admin):
    replies = [
        admin.timed("account/me"),
        admin.timed("calendar/today"),
        admin.timed("settings/list"),
        admin.timed("clients/list"),
        admin.timed("releases/open"),
        admin.timed("people/managers"),
        admin.timed("final_values/due_for_review", today=REVIEW_DAY),
        admin.timed("history/page", subject="everything", cursor=""),
    ]
    size = len(json.dumps(replies, ensure_ascii=False).encode())
    assert size < 1_000_000, f"The overview is sent {size:,} bytes."


def call_the_rest(admin, client, package):
    admin.timed("packages/list")
    admin.timed("people/list")
    admin.timed("build_file/of_client", id=client)
    admin.timed("exceptions/remove", seen=admin.timed("final_values/of_client", id=client)[0])
    admin.timed("moves/save", seen=admin.timed("moves/preview", client_id=client))

    ewa = admin.timed("people/invite", name="Ewa", email="ewa@example.com", role="developer")
    admin.timed("people/set_role", id=ewa, role="manager")
    admin.timed("clients/hand_over", id=client, to={"was": None, "now": ewa})
    admin.timed("clients/rename", id=client, name={"was": f"Sklep {CLIENTS - 1}", "now": "Kino"})
    admin.timed("clients/remove", seen=admin.timed("clients/one", id=client))
    admin.timed("people/set_disabled", id=ewa, is_disabled=True)
    admin.timed("people/withdraw", id=ewa)

    admin.call("previews/save", seen=admin.call("previews/of", key=KEYS[-1], proposal={"default": {"text": "ż" * 300}}))
    admin.timed("leftovers/clear", seen=admin.timed("leftovers/preview", key=KEYS[-1]))
    details = admin.timed("settings/one", key=KEYS[-1])["details"]
    admin.timed("settings/update", key=KEYS[-1], change={"was": details, "now": {**details, "title": "Last"}})
    admin.timed("setting_removals/save", seen=admin.timed("setting_removals/preview", key=KEYS[-1]))
    again = {"key": KEYS[-1], "details": details, "default": "back"}
    admin.timed("used_keys/save", seen=admin.timed("used_keys/preview", new=again))
    admin.timed("packages/update", id=package, change={"was": {"name": "Pro"}, "now": {"name": "Max"}})
    unused = admin.timed("packages/add", details={"name": "Mini"})
    admin.timed("packages/remove", seen=admin.timed("packages/one", id=unused))


def ticks_for(preview):
    reached = [row for row in preview["effects"] if row["outcome"] == "reached"]
    return [{"client_id": row["client"]["id"], "value": row["before"]} for row in reached]


def check_release(admin, package):
    release = admin.timed("releases/add", details={"name": "Spring"})
    admin.timed("releases/update", id=release, change={"was": {"name": "Spring"}, "now": {"name": "Summer"}})
    changes = [{"key": key, "proposal": {"package": {"package_id": package}}} for key in KEYS[1:21]]
    for change in changes:
        admin.call("releases/add_change", id=release, change=change)
    admin.timed("releases/open")
    admin.timed("releases/drop_change", id=release, seen=changes[-1])
    preview = admin.timed("releases/one", id=release, key=KEYS[1])["preview"]
    ticks = ticks_for(preview)
    admin.timed("opt_outs/save", ticked={"release_id": release, "key": KEYS[1], "ticks": ticks}, reason="Asked")
    admin.timed("rollouts/apply", seen=admin.timed("releases/one", id=release)["preview"]["basis"])
    assert admin.timed("releases/one", id=release)["applied"]["clients"]
    admin.timed("releases/past")
    unused = admin.call("releases/add", details={"name": "Autumn"})
    admin.timed("releases/discard", seen=admin.call("releases/one", id=unused)["version"])


def check_none_was_missed(admin):
    exports = {
        f"{file.stem}/{name}"
        for file in (Path(__file__).resolve().parent.parent / "src").glob("*.stet")
        for name in re.findall(r"^export \w+ (\w+)", file.read_text(), re.MULTILINE)
    }
    # The sample needs an empty register, and the others don't read it.
    left_out = {"sample/load", "account/change_password", "reset/send_link", "reset/set_password"}
    assert exports - left_out == admin.called, (exports - left_out) ^ admin.called


# It's made of control characters, which take the most room in JSON.
def longest(length, number=0):
    return "".join(chr(1 + int(digit, 8)) for digit in f"{number:0{length}o}")


# A name, a title or a reason needs one character that can be seen.
def longest_visible(length, number=0):
    return WIDEST + longest(length - 1, number)


# Adds clients until one is refused. Every text is as long as it can be.
def check_largest_previews(admin):
    key = "k" * 60
    details = {"title": longest_visible(80), "description": longest(500), "kind": "text"}
    new = {"key": key, "details": details, "default": longest(300)}
    admin.call("settings/add", new=new)
    package = admin.call("packages/add", details={"name": longest_visible(80)})
    manager = admin.call("people/invite", name=longest_visible(100), email="ola@example.com", role="manager")
    clients = []
    for number in range(2 * CLIENTS):
        try:
            client = admin.call("clients/add", name=longest_visible(80, number), package_id=package)
        except Refused as refusal:
            assert "at most 1,500 clients" in str(refusal), refusal
            break
        clients.append(client)
        admin.call("clients/hand_over", id=client, to={"was": None, "now": manager})
        terms = {"typed": longest(300, 1), "reason": longest_visible(500)}
        admin.call("exceptions/save", client_id=client, key=key, change={"was": None, "now": terms})

    value = {"text": longest(300, 2)}
    for proposal in [{"default": value}, {"package": {"package_id": package, "value": value}}]:
        preview = admin.timed("previews/of", key=key, proposal=proposal)
        admin.timed("previews/save", seen=preview, note=longest(500))
    assert len(preview["effects"]) == CLIENTS

    for row in admin.call("final_values/of_setting", key=key):
        admin.call("exceptions/remove", seen=row)

    admin.timed("setting_removals/save", seen=admin.timed("setting_removals/preview", key=key))
    admin.timed("used_keys/save", seen=admin.timed("used_keys/preview", new=new))
    entries = admin.timed("history/page", subject={"client": clients[-1]}, cursor="")["entries"]
    assert [len(entry["event"]["reached"]) for entry in entries[:2]] == [CLIENTS, CLIENTS]


# The largest release has 20 of the longest defaults, for 1,500 clients with the longest names.
# A manager has a third of them, and keeps one value for all of hers.
def draft_largest_release(server):
    admin = server.admin
    admin.call("people/invite", name=longest_visible(100), email="ola@example.com", role="manager")
    manager = server.accept_invitation("ola@example.com")
    for number in range(CLIENTS):
        (admin if number % 3 else manager).call("clients/add", name=longest_visible(80, number))

    release = admin.call("releases/add", details={"name": longest_visible(80), "note": longest(500)})
    keys = [f"k{number:059}" for number in range(21)]
    for key in keys:
        details = {"title": longest_visible(80), "kind": "text"}
        admin.call("settings/add", new={"key": key, "details": details, "default": longest(300)})
        change = {"key": key, "proposal": {"default": {"text": longest(300, 1)}}}
        try:
            admin.call("releases/add_change", id=release, change=change)
            assert key != keys[20]
        except Refused as refusal:
            assert key == keys[20] and "at most 20 changes" in str(refusal), refusal

    [notice] = manager.timed("releases/open")
    assert (notice["reached"], notice["own"]) == (CLIENTS, 500)
    preview = manager.timed("releases/one", id=release, key=keys[0])["preview"]
    own = set(preview["may_change"])
    ticks = [tick for tick in ticks_for(preview) if tick["client_id"] in own]
    manager.timed("opt_outs/save", ticked={"release_id": release, "key": keys[0], "ticks": ticks}, reason=longest_visible(500))
    return release, keys


# Kills the server later and later while it's applying, until the release has taken effect.
def check_largest_release(server):
    release, keys = draft_largest_release(server)
    basis = server.admin.timed("releases/one", id=release)["preview"]["basis"]
    for attempt in range(20):
        killer = threading.Timer(0.02 * 1.6**attempt, server.process.kill)
        killer.start()
        with contextlib.suppress(OSError, http.client.HTTPException):
            server.admin.timed("rollouts/apply", seen=basis)
        killer.join()
        server.restart()

        applied = server.admin.call("releases/one", id=release).get("applied")
        defaults = [setting["default"]["text"] for setting in server.admin.call("settings/list")]
        assert defaults == [longest(300, 1 if applied else 0)] * 20 + [longest(300)]
        if applied:
            break

    assert len(applied["clients"]) == CLIENTS
    values = [row["written"] for row in server.admin.call("final_values/of_setting", key=keys[0])]
    assert (values.count(longest(300)), values.count(longest(300, 1))) == (500, 1000)
    first = {"client": applied["clients"][0]["id"]}  # It's one of the manager's.
    for subject, details in [("everything", 20), ({"setting": keys[0]}, 1), (first, 19)]:
        entries = server.admin.timed("history/page", subject=subject, cursor="")["entries"]
        assert len(entries[0]["details"]) == details


# Every client keeps the longest value of all 20 settings, so the lists and the rows are largest.
def check_keeping_everything(admin):
    for number in range(CLIENTS):
        admin.call("clients/add", name=longest_visible(80, number))
    release = admin.call("releases/add", details={"name": "Spring"})
    for key in KEYS[:20]:
        admin.call("settings/add", new={"key": key, "details": {"title": key, "kind": "text"}, "default": WIDEST * 300})
        admin.call("releases/add_change", id=release, change={"key": key, "proposal": {"default": {"text": "new"}}})
        ticks = ticks_for(admin.call("releases/one", id=release, key=key)["preview"])
        admin.call("opt_outs/save", ticked={"release_id": release, "key": key, "ticks": ticks}, reason=WIDEST * 500)

    preview = admin.timed("releases/one", id=release)["preview"]
    assert preview["reached"] == 0
    admin.timed("rollouts/apply", seen=preview["basis"])


# Each client has a package of its own, which repeats the default. Every text is as long as it can be.
def check_many_leftovers(admin):
    key, value = "k" * 60, {"text": longest(300)}
    admin.call("settings/add", new={"key": key, "details": {"title": longest_visible(80), "kind": "text"}, "default": longest(300)})
    packages = [admin.call("packages/add", details={"name": longest_visible(80, number)}) for number in range(CLIENTS)]
    for package in packages:
        proposal = {"package": {"package_id": package, "value": value}}
        admin.call("previews/save", seen=admin.call("previews/of", key=key, proposal=proposal))
    for number, package in enumerate(packages):
        admin.call("clients/add", name=longest_visible(80, number), package_id=package)

    assert admin.timed("settings/one", key=key)["has_leftovers"]
    listed = admin.timed("leftovers/preview", key=key)
    assert (len(listed["packages"]), listed["followers"]) == (CLIENTS, CLIENTS)
    admin.timed("leftovers/clear", seen=listed)
    values = admin.call("final_values/of_setting", key=key)
    assert {(row["written"], row["source"]) for row in values} == {(longest(300), "default")}
    admin.timed("history/page", subject={"setting": key}, cursor="")


class Server:
    def __init__(self, folder):
        self.log = Path(folder) / "log"
        settings = {"ADMIN_EMAIL": ADMIN["email"], "ADMIN_PASSWORD": ADMIN["password"], "SMTP": "log"}
        mail = {"MAIL_FROM": "app@example.com", "SITE_URL": os.environ["URL"].rstrip("/")}
        self.environment = {**os.environ, **settings, **mail, "DATA": f"{folder}/data"}
        self.process = None

    def restart(self):
        self.stop()
        with self.log.open("w") as log:
            self.process = subprocess.Popen([os.environ["PROGRAM"]], env=self.environment, stderr=log)
        self.admin = Browser()
        self.admin.wait_for_server()
        self.admin.call("account/sign_in", **ADMIN)

    def stop(self):
        if self.process:
            self.process.terminate()
            self.process.wait()

    def accept_invitation(self, email):
        for _ in range(300):
            if link := re.search(r"/reset#([\w.-]+)", self.log.read_text()):
                break
            time.sleep(0.1)
        browser = Browser()
        browser.call("reset/set_password", code=link[1], password=ADMIN["password"])
        browser.call("account/sign_in", email=email, password=ADMIN["password"])
        return browser


@contextlib.contextmanager
def new_server():
    # Thousands of syncs to a real disk would hold up the scripts that run beside this one.
    in_memory = "/dev/shm" if os.access("/dev/shm", os.W_OK) else None
    with tempfile.TemporaryDirectory(dir=in_memory) as folder:
        server = Server(folder)
        try:
            server.restart()
            yield server
        finally:
            server.stop()


with new_server() as server:
    admin = server.admin
    client, package = fill(admin)
    check(admin)
    check_overview(admin)
    check_release(admin, package)
    call_the_rest(admin, client, package)
    check_none_was_missed(admin)

with new_server() as server:
    check_largest_previews(server.admin)

with new_server() as server:
    check_largest_release(server)

with new_server() as server:
    check_many_leftovers(server.admin)

if EXCEPTIONS > 1:
    with new_server() as server:
        check_keeping_everything(server.admin)
