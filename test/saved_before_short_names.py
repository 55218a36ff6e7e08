#!/usr/bin/env python3
"""Opens data that was saved at commit e38214b, before a three-letter name could make a near match.

Each grant is for $1,000, and has one line, which claims its full cost of $300 unless it says otherwise.
1. The choir's Costco 558213, which was matched with the next two.
2. The pantry's Costco 3/14/2027, which is accepted.
3. The youth club's Bus 77.
4. CVS "Mar 9, 2027", which is accepted, and its grant closed.
5. CVS Pharmacy "3/9/2027", which is accepted.
6. Metro 10412 for $2.75, which is accepted.
7. Metro 10142 for $2.75, which was ruled different from that.
"""
from built_server import admin_of_new_server, expense


def check_three_wordings(admin):
    leavers = admin.call("matching/leavers", grant_id=1, number=1)
    assert [leaver["claim"]["grantee"] for leaver in leavers] == ["Choir", "Pantry", "Youth club"]
    assert "choose which leaves" in admin.refusal("matching/unlink", seen=leavers[0]["line"])
    admin.call("matching/unlink_chosen", grant_id=1, number=1, chosen=leavers[2]["line"])

    assert admin.line(3)["is_clear"] and admin.line(3)["room"] == 300
    assert admin.account(3)["daybook"][-1]["text"] == "Took back a ruling on line 1's receipt"
    assert admin.line(1)["room"] == 0 and admin.line(2)["line"]["status"] == {"accepted": 300}


def hold_up_closing(admin):
    stages = [grant["stage"] for grant in admin.grants()]
    assert stages[3:5] == ["money_owed", "to_review"]
    assert "open_match" in admin.refusal("closings/close", id=5, seen=admin.account(5)["balance"])


def check_ruled_different(admin):
    hold_up_closing(admin)
    comparison = admin.line(5)["margin"]["near_matches"][0]["comparison"]
    admin.call("matching/set_told_apart", seen=comparison, is_apart=True)
    admin.close(5)


def check_disallowed(admin):
    hold_up_closing(admin)
    admin.decide(5, 1, "reconsider")
    admin.decide(5, 1, "disallow")
    admin.close(5)


def check_ruling_on_fares(admin):
    """They're no longer a near match, but the ruling still covers dearer lines that are."""
    assert admin.line(7)["is_clear"]
    for grant_id, number in [(6, "10412"), (7, "10142")]:
        admin.send_invited(grant_id, [expense("Metro", number, 20, 1)])

    margin = admin.line(7, 2)["margin"]
    assert [other["comparison"]["is_told_apart"] for other in margin["near_matches"]] == [True]


for check in (check_three_wordings, check_ruled_different, check_disallowed, check_ruling_on_fares):
    with admin_of_new_server(saved="saved_before_short_names.tar.gz") as client:
        accepted = [grant["accepted"] for grant in client.grants()]
        assert accepted == [0, 300, 0, 300, 300, 2.75, 0]
        check(client)
