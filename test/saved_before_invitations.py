#!/usr/bin/env python3
"""Opens data that was saved at commit 0f8e677, before more lines could be invited.

Each grant is for $1,000, and each line claims its full cost.
1. Hall 231 for $600, which is accepted, and Wine 88 for $300, which is disallowed.
2. A report that was sent empty.
"""
from built_server import admin_of_new_server

with admin_of_new_server(saved="saved_before_invitations.tar.gz") as admin:
    bus = {"supplier": "Bus", "receipt_number": "5", "cost": 200, "claimed": 200}

    def account(grant_id):
        return admin.call("review/account", id=grant_id)

    assert [grant["stage"] for grant in admin.call("overview/grants")] == ["ready_to_close"] * 2
    for grant_id, figures in [(1, (900, 600)), (2, (0, 0))]:
        code = admin.call("letters/letter", id=grant_id)["code"]
        report, book = admin.call("report/open", code=code), account(grant_id)
        assert (report["claimed"], report["accepted"]) == figures
        assert (book["claimed"], book["balance"]["accepted"]) == figures
        assert book["contact"] == {"name": "Di", "contact": "555-0100"}
        assert "invitation" not in report and not any("added_at" in line for line in report["lines"])
        assert "ask the foundation" in admin.refusal("report/add_line", code=code, expense=bus)

    admin.send_invited(2, [bus])
    assert [line["number"] for line in account(2)["lines"]] == [1]
    seen = {"grant_id": 2, "number": 1, "revision": account(2)["lines"][0]["line"]["revision"]}
    admin.call("review/decide", seen=seen, decision={"accept": 200}, words="")
    admin.call("closings/close", id=2, seen=account(2)["balance"])
    assert account(2)["balance"]["closing"]["to_return"] == 800
