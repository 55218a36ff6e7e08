#!/usr/bin/env python3
"""Opens data that was saved at commit 5122cd6, before a reason could be filled in.

Its one grant is for $1,000. Hall 231 for $850 is accepted in full, and Bus 5 for $200 has $150
accepted, with no reason. More lines are invited, by March 15, 2027.
"""
from built_server import admin_of_new_server

with admin_of_new_server(saved="saved_before_filled_in_reasons.tar.gz") as admin:
    book = admin.account(1)
    for lines in (admin.report(1)["lines"], [reviewed["line"] for reviewed in book["lines"]]):
        assert [line["status"] for line in lines] == [{"accepted": 850}, {"accepted": 150}]
        assert [line["reason"] for line in lines] == ["", ""]

    invited = "Invited more lines, due Mar 15, 2027: “Please list other spending.”"
    assert book["daybook"][-1]["text"] == invited

    # It gets one only if it's decided again.
    admin.decide(1, 2, {"accept": 150})
    assert admin.report(1)["lines"][1]["reason"] == "Only $150.00 of the award was left."
