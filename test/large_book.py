"""Fills a real server, and fails if one of the desk's screens is refused, slow, or wrong."""
import contextlib
import http.client
import json
import os
import socket
import subprocess
import sys
import tempfile
import time
import uuid


class Client:
    def __init__(self, port):
        self.connection = http.client.HTTPConnection("127.0.0.1", port, timeout=60)
        self.headers = {"Content-Type": "application/json", "Origin": f"http://127.0.0.1:{port}"}

    def call(self, export, **arguments):
        headers = {**self.headers, "Idempotency-Key": str(uuid.uuid4())}
        self.connection.request("POST", f"/_calls/{export}", json.dumps(arguments), headers)
        reply = self.connection.getresponse()
        body = reply.read()
        assert reply.status < 300, (export, reply.status, body[:300])
        if cookie := reply.getheader("Set-Cookie"):
            self.headers["Cookie"] = cookie.split(";")[0]
        self.reply_size = len(body)
        return json.loads(body) if body else None

    def timed(self, export, **arguments):
        start = time.monotonic()
        result = self.call(export, **arguments)
        seconds = time.monotonic() - start
        print(f"{export} {arguments}: {seconds:.2f} s, {self.reply_size} bytes")
        assert seconds < 3, "that's too long, since each save runs it again"
        assert self.reply_size < 3_000_000, "that's too much for a page to draw"
        return result


def report(client, receipts):
    """Makes an award, and sends a report that claims $1 of each $50 receipt."""
    terms = {"grantee": "Choir", "purpose": "Concerts", "award": 500, "report_due": "2027-04-30"}
    grant_id = client.call("awards/add", terms=terms)
    code = client.call("letters/letter", id=grant_id)["code"]
    for supplier, number in receipts:
        expense = {"supplier": supplier, "receipt_number": number, "cost": 50, "claimed": 1}
        client.call("report/add_line", code=code, expense=expense)

    lines = client.call("report/open", code=code)["lines"]
    client.call("report/send", code=code, seen=lines, sender={"name": "Di", "contact": "555-0100"})
    return grant_id


def check_years_of_grants(client):
    for grant in range(150):
        report(client, [(f"{line}{line} Supplies", f"{grant}-{line}") for line in range(10)])

    same = report(client, [("Hall", "7")] * 300)
    alike = report(client, [(f"Printer {line}", "2041") for line in range(300)])

    assert len(client.timed("overview/grants")) == 152
    assert client.timed("overview/shared_receipts")[0]["tally"]["claimed"] == 300
    assert client.timed("review/account", id=same)["lines"][0]["margin"]["shared"]["excess"] == 250
    assert client.timed("review/account", id=alike)["lines"][0]["margin"]["has_open_match"]


# Text that's slow to normalize: many words, accents, and a character that turns into 18.
FILLERS = ["a b ", "é", "ﷺ"]

# Each way that a report's lines can all be compared with each other. These give a line's supplier
# and number, and then whether it has an open match.
SHAPES = {
    "one receipt": (lambda text, line: (text, text[:40]), False),
    "alike suppliers": (lambda text, line: (f"{text[:77]}{line}", text[:40]), True),
    "unlike suppliers": (lambda text, line: (chr(0x4E00 + line) * 4 + text[: line % 77], "7"), False),
    "other numbers": (lambda text, line: (text, f"1{text[:36]}{line}"), False),
}


def check_worst_report(client, filler, shape):
    receipt_of, has_open_match = SHAPES[shape]
    text = (filler * 80)[:80]
    grant_id = report(client, [receipt_of(text, line) for line in range(300)])
    print(f"{shape}, in {filler!a}")
    assert len(client.timed("overview/grants")) == 1
    assert len(client.timed("overview/shared_receipts")) == (shape == "one receipt")
    lines = client.timed("review/account", id=grant_id)["lines"]
    assert len(lines) == 300 and lines[0]["margin"]["has_open_match"] == has_open_match


def wait_until_listening(port):
    for _ in range(300):
        try:
            return socket.create_connection(("127.0.0.1", port)).close()
        except OSError:
            time.sleep(0.1)


@contextlib.contextmanager
def admin_of_new_server():
    with socket.socket() as probe:
        probe.bind(("127.0.0.1", 0))
        port = probe.getsockname()[1]

    with tempfile.TemporaryDirectory() as folder:
        settings = {
            "PORT": str(port),
            "DATA": folder,
            "ADMIN_EMAIL": "admin@example.com",
            "ADMIN_PASSWORD": "a-long-password",
        }
        server = subprocess.Popen(sys.argv[1], env=os.environ | settings, stderr=subprocess.DEVNULL)
        try:
            wait_until_listening(port)
            client = Client(port)
            client.call("account/sign_in", email="admin@example.com", password="a-long-password")
            yield client
        finally:
            server.terminate()
            server.wait()


with admin_of_new_server() as admin:
    check_years_of_grants(admin)

for filler in FILLERS:
    for shape in SHAPES:
        with admin_of_new_server() as admin:
            check_worst_report(admin, filler, shape)
