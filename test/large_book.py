"""Fills a real server, and fails if one of the desk's screens is refused or gets a figure wrong."""
import http.client
import json
import os
import socket
import subprocess
import sys
import tempfile
import time
import uuid


class Client:
    def __init__(self, port):
        self.connection = http.client.HTTPConnection("127.0.0.1", port, timeout=60)
        self.headers = {"Content-Type": "application/json", "Origin": f"http://127.0.0.1:{port}"}

    def call(self, export, **arguments):
        headers = {**self.headers, "Idempotency-Key": str(uuid.uuid4())}
        self.connection.request("POST", f"/_calls/{export}", json.dumps(arguments), headers)
        reply = self.connection.getresponse()
        body = reply.read()
        assert reply.status < 300, (export, reply.status, body[:300])
        if cookie := reply.getheader("Set-Cookie"):
            self.headers["Cookie"] = cookie.split(";")[0]
        self.reply_size = len(body)
        return json.loads(body) if body else None

    def timed(self, export, **arguments):
        start = time.monotonic()
        result = self.call(export, **arguments)
        print(f"{export} {arguments}: {time.monotonic() - start:.2f} s, {self.reply_size} bytes")
        assert self.reply_size < 3_000_000, "that's too much for a page to draw"
        return result


def report(client, receipts):
    """Makes an award, and sends a report that claims $1 of each $50 receipt."""
    terms = {"grantee": "Choir", "purpose": "Concerts", "award": 500, "report_due": "2027-04-30"}
    grant_id = client.call("awards/add", terms=terms)
    code = client.call("letters/letter", id=grant_id)["code"]
    for supplier, number in receipts:
        expense = {"supplier": supplier, "receipt_number": number, "cost": 50, "claimed": 1}
        client.call("report/add_line", code=code, expense=expense)

    lines = client.call("report/open", code=code)["lines"]
    client.call("report/send", code=code, seen=lines, sender={"name": "Di", "contact": "555-0100"})
    return grant_id


def check(client):
    client.call("account/sign_in", email="admin@example.com", password="a-long-password")
    for grant in range(150):
        report(client, [(f"{line}{line} Supplies", f"{grant}-{line}") for line in range(10)])

    same = report(client, [("Hall", "7")] * 300)
    alike = report(client, [(f"Printer {line}", "2041") for line in range(300)])

    assert len(client.timed("overview/grants")) == 152
    assert client.timed("overview/shared_receipts")[0]["tally"]["claimed"] == 300
    assert client.timed("review/account", id=same)["lines"][0]["margin"]["shared"]["excess"] == 250
    assert client.timed("review/account", id=alike)["lines"][0]["margin"]["has_open_match"]

    # This character is 18 once it's normalized.
    long = report(client, [("ﷺ" * 77 + f"{line}", "ﷺ" * 40) for line in range(300)])
    assert len(client.timed("overview/grants")) == 153
    assert client.timed("review/account", id=long)["lines"][0]["margin"]["has_open_match"]


def wait_until_listening(port):
    for _ in range(300):
        try:
            return socket.create_connection(("127.0.0.1", port)).close()
        except OSError:
            time.sleep(0.1)


def main():
    with socket.socket() as probe:
        probe.bind(("127.0.0.1", 0))
        port = probe.getsockname()[1]

    with tempfile.TemporaryDirectory() as folder:
        settings = {
            "PORT": str(port),
            "DATA": folder,
            "ADMIN_EMAIL": "admin@example.com",
            "ADMIN_PASSWORD": "a-long-password",
        }
        server = subprocess.Popen(sys.argv[1], env=os.environ | settings, stderr=subprocess.DEVNULL)
        try:
            wait_until_listening(port)
            check(Client(port))
        finally:
            server.terminate()
            server.wait()


main()
