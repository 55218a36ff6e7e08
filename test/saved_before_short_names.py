#!/usr/bin/env python3
"""Opens data that was saved at commit e38214b, before a three-letter name could make a near match.

Each grant is for $1,000, and has one line, which claims its full cost of $300 unless it says otherwise.
1. The choir's Costco 558213, which was matched with the next two.
2. The pantry's Costco 3/14/2027, which is accepted.
3. The youth club's Bus 77.
4. CVS "Mar 9, 2027", which is accepted, and its grant closed.
5. CVS Pharmacy "3/9/2027", which is accepted.
6. Metro 10412 for $2.75, which is accepted.
7. Metro 10142 for $2.75, which was ruled different from that.
"""
from built_server import admin_of_new_server


def account(admin, grant_id):
    return admin.call("review/account", id=grant_id)


def line(admin, grant_id):
    return account(admin, grant_id)["lines"][0]


def decide(admin, grant_id, decision, words=""):
    seen = {"grant_id": grant_id, "number": 1, "revision": line(admin, grant_id)["line"]["revision"]}
    admin.call("review/decide", seen=seen, decision=decision, words=words)


def check_three_wordings(admin):
    leavers = admin.call("matching/leavers", grant_id=1, number=1)
    assert [leaver["claim"]["grantee"] for leaver in leavers] == ["Choir", "Pantry", "Youth club"]
    assert "choose which leaves" in admin.refusal("matching/unlink", seen=leavers[0]["line"])
    admin.call("matching/unlink_chosen", grant_id=1, number=1, chosen=leavers[2]["line"])

    assert line(admin, 3)["is_clear"] and line(admin, 3)["room"] == 300
    assert account(admin, 3)["daybook"][-1]["text"] == "Took back a ruling on line 1's receipt"
    assert line(admin, 1)["room"] == 0 and line(admin, 2)["line"]["status"] == {"accepted": 300}


def hold_up_closing(admin):
    stages = [grant["stage"] for grant in admin.call("overview/grants")]
    assert stages[3:5] == ["money_owed", "to_review"]
    assert "open_match" in admin.refusal("closings/close", id=5, seen=account(admin, 5)["balance"])


def check_ruled_different(admin):
    hold_up_closing(admin)
    comparison = line(admin, 5)["margin"]["near_matches"][0]["comparison"]
    admin.call("matching/set_told_apart", seen=comparison, is_apart=True)
    admin.call("closings/close", id=5, seen=account(admin, 5)["balance"])


def check_disallowed(admin):
    hold_up_closing(admin)
    decide(admin, 5, "reconsider")
    decide(admin, 5, "disallow")
    admin.call("closings/close", id=5, seen=account(admin, 5)["balance"])


def check_ruling_on_fares(admin):
    """They're no longer a near match, but the ruling still covers dearer lines that are."""
    assert line(admin, 7)["is_clear"]
    for grant_id, number in [(6, "10412"), (7, "10142")]:
        admin.send_invited(grant_id, [{"supplier": "Metro", "receipt_number": number, "cost": 20, "claimed": 1}])

    margin = account(admin, 7)["lines"][1]["margin"]
    assert [other["comparison"]["is_told_apart"] for other in margin["near_matches"]] == [True]


for check in (check_three_wordings, check_ruled_different, check_disallowed, check_ruling_on_fares):
    with admin_of_new_server(saved="saved_before_short_names.tar.gz") as client:
        accepted = [grant["accepted"] for grant in client.call("overview/grants")]
        assert accepted == [0, 300, 0, 300, 300, 2.75, 0]
        check(client)
