#!/usr/bin/env python3
"""Fills a real server, and fails if one of the desk's screens is refused, slow, or wrong."""
from built_server import admin_of_new_server, expense


def send_report(client, receipts, claimed=1, cost=50):
    """Makes an award, and sends a report that claims this much of each receipt."""
    terms = {"grantee": "Choir", "purpose": "Concerts", "award": 500, "report_due": "2027-04-30"}
    grant_id = client.call("awards/add", terms=terms)
    code = client.add_lines(grant_id, [expense(*receipt, cost, claimed) for receipt in receipts])
    lines = client.report(grant_id)["lines"]
    client.call("report/send", code=code, seen=lines, sender={"name": "Di", "contact": "555-0100"})
    return grant_id


def check_years_of_grants(client):
    for grant in range(150):
        send_report(client, [(f"{line}{line} Supplies", f"{grant}-{line}") for line in range(10)])

    same = send_report(client, [("Hall", "7")] * 300)
    alike = send_report(client, [(f"Printer {line}", "2041") for line in range(300)])

    assert len(client.timed("overview/grants")) == 152
    assert client.timed("overview/shared_receipts")[0]["tally"]["claimed"] == 300
    assert client.timed("review/account", id=same)["lines"][0]["margin"]["shared"]["excess"] == 250
    assert client.timed("review/account", id=alike)["lines"][0]["margin"]["has_open_near_match"]
    assert len(client.timed("matching/sent_reports")) == 152


def check_bus_fares(client):
    for first in (10000, 10300, 10600):
        send_report(client, [("Metro", str(first + line)) for line in range(300)], claimed=2.75, cost=2.75)

    assert [grant["flagged"] for grant in client.timed("overview/grants")] == [0, 0, 0]
    assert all(reviewed["is_clear"] for reviewed in client.timed("review/account", id=3)["lines"])
    assert client.timed("review/accept_if_clear", seen=client.line(3)["seen"])


# Text that's slow to normalize: many words, accents, and a character that turns into 18.
FILLERS = ["a b ", "é", "ﷺ"]

# Each way that a report's lines can all be compared with each other. These give a line's supplier
# and number, and then whether it has an open near match.
SHAPES = {
    "one receipt": (lambda text, line: (text, text[:40]), False),
    "alike suppliers": (lambda text, line: (f"{text[:77]}{line}", text[:40]), True),
    "unlike suppliers": (lambda text, line: (chr(0x4E00 + line) * 4 + text[: line % 77], "7"), False),
    "other numbers": (lambda text, line: (text, f"1{text[:36]}{line}"), False),
}


def check_worst_report(client, filler, shape):
    receipt_of, has_open_near_match = SHAPES[shape]
    text = (filler * 80)[:80]
    grant_id = send_report(client, [receipt_of(text, line) for line in range(300)])
    print(f"{shape}, in {filler!a}")
    assert len(client.timed("overview/grants")) == 1
    assert len(client.timed("overview/shared_receipts")) == (shape == "one receipt")
    lines = client.timed("review/account", id=grant_id)["lines"]
    assert len(lines) == 300 and lines[0]["margin"]["has_open_near_match"] == has_open_near_match
    assert len(client.timed("matching/choices", grant_id=grant_id, number=1, other_grant=grant_id)) == 299


def check_many_wordings(client, filler):
    """All of a report's lines are worded differently, and matched by hand."""
    text = (filler * 80)[:80]
    grant_id = send_report(client, [(f"{text[:77]}{line}", text[:40]) for line in range(300)])
    seen = [reviewed["seen"] for reviewed in client.account(grant_id)["lines"]]
    for other in seen[1:]:
        client.call("matching/link", seen={"first": seen[0], "second": other, "is_told_apart": False})

    print(f"many wordings, in {filler!a}")
    assert len(client.timed("matching/leavers", grant_id=grant_id, number=1)) == 300
    client.timed("matching/unlink_chosen", grant_id=grant_id, number=1, chosen=seen[-1])
    assert not client.timed("review/accept_if_clear", seen=seen[-1])
    assert client.timed("review/account", id=grant_id)["lines"][0]["margin"]["wordings"] == 299


def check_invited_lines(client, filler, per_invitation):
    """Lines that weren't sent together are also searched for slips, of which these have many."""
    text = (filler * 1000)[:1000]
    grant_id = send_report(client, [])
    expenses = [
        {
            "supplier": text[:80],
            "receipt_number": f"1{text[:37]}{chr(0x4E00 + line // 10)}{line % 10}",
            "description": text[:200],
            "cost": 50,
            "claimed": 1,
        }
        for line in range(300)
    ]
    for first in range(0, 300, per_invitation):
        client.send_invited(grant_id, expenses[first : first + per_invitation], message=text)

    print(f"{per_invitation} to an invitation, in {filler!a}")
    assert len(client.timed("overview/grants")) == 1
    lines = client.timed("review/account", id=grant_id)["lines"]
    assert len(lines) == 300 and lines[0]["margin"]["has_open_near_match"] == (per_invitation == 1)


def check_filled_in_reason(client, filler):
    """Working out a reason reads the wording of every line in the report."""
    text = (filler * 80)[:80]
    grant_id = send_report(client, [(text, text[:40])] * 300, claimed=30)
    print(f"a reason, in {filler!a}")
    for number, amount in [(1, 30), (300, 20)]:
        seen = client.line(grant_id, number)["seen"]
        client.timed("review/decide", seen=seen, decision={"accept": amount}, words="")

    reason = client.line(grant_id, 300)["line"]["reason"]
    assert reason == "This receipt's cost is given as $50.00, and $30.00 of it had already been accepted."


with admin_of_new_server() as admin:
    check_years_of_grants(admin)

with admin_of_new_server() as admin:
    check_bus_fares(admin)

for filler in FILLERS:
    for shape in SHAPES:
        with admin_of_new_server() as admin:
            check_worst_report(admin, filler, shape)

    for per_invitation in (1, 300):
        with admin_of_new_server() as admin:
            check_invited_lines(admin, filler, per_invitation)

    with admin_of_new_server() as admin:
        check_filled_in_reason(admin, filler)

with admin_of_new_server() as admin:
    check_many_wordings(admin, FILLERS[0])
