"""Starts the built server, whose path is in PROGRAM, and calls it."""
import contextlib
import http.client
import json
import os
import shutil
import socket
import subprocess
import tempfile
import time
import uuid


class Client:
    def __init__(self, port):
        self.connection = http.client.HTTPConnection("127.0.0.1", port, timeout=60)
        self.headers = {"Content-Type": "application/json", "Origin": f"http://127.0.0.1:{port}"}

    def post(self, export, arguments):
        headers = {**self.headers, "Idempotency-Key": str(uuid.uuid4())}
        self.connection.request("POST", f"/_calls/{export}", json.dumps(arguments), headers)
        reply = self.connection.getresponse()
        return reply, reply.read()

    def refusal(self, export, **arguments):
        reply, body = self.post(export, arguments)
        assert reply.status == 400, (export, reply.status, body[:300])
        return body.decode()

    def call(self, export, **arguments):
        reply, body = self.post(export, arguments)
        assert reply.status < 300, (export, reply.status, body[:300])
        if cookie := reply.getheader("Set-Cookie"):
            self.headers["Cookie"] = cookie.split(";")[0]
        self.reply_size = len(body)
        return json.loads(body) if body else None

    def timed(self, export, **arguments):
        start = time.monotonic()
        result = self.call(export, **arguments)
        seconds = time.monotonic() - start
        print(f"{export} {arguments}: {seconds:.2f} s, {self.reply_size} bytes")
        assert seconds < 3, "that's too long, since each save runs it again"
        assert self.reply_size < 3_000_000, "that's too much for a page to draw"
        return result

    def grants(self):
        return self.call("overview/grants")

    def account(self, grant_id):
        return self.call("review/account", id=grant_id)

    def line(self, grant_id, number=1):
        """A line as the desk has it, with its margin, and with the `seen` that names its revision."""
        return self.account(grant_id)["lines"][number - 1]

    def decide(self, grant_id, number, decision):
        self.call("review/decide", seen=self.line(grant_id, number)["seen"], decision=decision, words="")

    def close(self, grant_id):
        self.call("closings/close", id=grant_id, seen=self.account(grant_id)["balance"])

    def code(self, grant_id):
        return self.call("letters/letter", id=grant_id)["code"]

    def report(self, grant_id):
        """A report as its grantee has it."""
        return self.call("report/open", code=self.code(grant_id))

    def add_lines(self, grant_id, expenses):
        """Adds these as the grantee, and returns their code."""
        code = self.code(grant_id)
        for one in expenses:
            self.call("report/add_line", code=code, expense=one)
        return code

    def send_invited(self, grant_id, expenses, message="Please list other spending."):
        """Invites more lines, and then sends these as the grantee."""
        self.call("more_lines/invite", id=grant_id, words=message, due="2027-05-31")
        code, report = self.add_lines(grant_id, expenses), self.report(grant_id)
        drafts = [line for line in report["lines"] if line["status"] == "draft"]
        seen = {"invitation": report["invitation"], "lines": drafts}
        self.call("report/send_more", code=code, seen=seen, sender={"name": "Eve", "contact": "555"})


def expense(supplier, number, cost, claimed):
    return {"supplier": supplier, "receipt_number": number, "cost": cost, "claimed": claimed}


def wait_until_listening(port):
    for _ in range(300):
        try:
            return socket.create_connection(("127.0.0.1", port)).close()
        except OSError:
            time.sleep(0.1)


@contextlib.contextmanager
def admin_of_new_server(saved=None):
    """`saved` names an archive in this folder, of the data to start on."""
    with socket.socket() as probe:
        probe.bind(("127.0.0.1", 0))
        port = probe.getsockname()[1]

    with tempfile.TemporaryDirectory() as folder:
        if saved:
            shutil.unpack_archive(os.path.join(os.path.dirname(__file__), saved), folder)

        settings = {
            "PORT": str(port),
            "DATA": folder,
            "ADMIN_EMAIL": "admin@example.com",
            "ADMIN_PASSWORD": "a-long-password",
        }
        program = os.environ["PROGRAM"]
        server = subprocess.Popen(program, env=os.environ | settings, stderr=subprocess.DEVNULL)
        try:
            wait_until_listening(port)
            client = Client(port)
            client.call("account/sign_in", email="admin@example.com", password="a-long-password")
            yield client
        finally:
            server.terminate()
            server.wait()
