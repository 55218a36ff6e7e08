#!/usr/bin/env python3
"""Opens data that was saved at commit 0f8e677, before more lines could be invited.

Each grant is for $1,000, and each line claims its full cost.
1. Hall 231 for $600, which is accepted, and Wine 88 for $300, which is disallowed.
2. A report that was sent empty.
"""
from built_server import admin_of_new_server, expense

with admin_of_new_server(saved="saved_before_invitations.tar.gz") as admin:
    bus = expense("Bus", "5", 200, 200)
    assert [grant["stage"] for grant in admin.grants()] == ["ready_to_close"] * 2
    for grant_id, figures in [(1, (900, 600)), (2, (0, 0))]:
        report, book = admin.report(grant_id), admin.account(grant_id)
        assert (report["claimed"], report["accepted"]) == figures
        assert (book["claimed"], book["balance"]["accepted"]) == figures
        assert book["contact"] == {"name": "Di", "contact": "555-0100"}
        assert "invitation" not in report and not any("added_at" in line for line in report["lines"])
        refusal = admin.refusal("report/add_line", code=admin.code(grant_id), expense=bus)
        assert "ask the foundation" in refusal

    admin.send_invited(2, [bus])
    assert [line["number"] for line in admin.account(2)["lines"]] == [1]
    admin.decide(2, 1, {"accept": 200})
    admin.close(2)
    assert admin.account(2)["balance"]["closing"]["to_return"] == 800
