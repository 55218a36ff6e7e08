#!/usr/bin/env python3
"""Opens data that was saved at commit 96d62c9, before a wording's key had its date.

Each grant is for $1,000, and each line claims its full cost.
1. Hall 1/12/2027, which is accepted, and Hall 11/2/2027, each for $400.
2. Staples 2041 for $100, with $60 accepted.
3. Staples INV-2041 for $100, which was ruled the same as that.
4. Florist 3/4/2027 for $300, closed with $200 accepted.
5. Florist 3-4-2027 for $100, so that receipt is over its cost.
6. Rooms 1/12/2027, which is accepted, and Rooms 11/2/2027, each for $250.
7. Rooms 2027-01-12 for $250, which was ruled the same as those.
8. Coach 5/6/2027 and Coach May 6, 2027, each for $90, which were ruled different.
"""
from built_server import admin_of_new_server

with admin_of_new_server(saved="saved_before_dated_keys.tar.gz") as admin:
    grants = admin.grants()
    assert [grant["accepted"] for grant in grants] == [400, 60, 0, 200, 0, 250, 0, 0]
    assert [grant["id"] for grant in grants if grant["stage"] == "money_owed"] == [4]
    assert grants[3]["owed"] == 800
    assert [admin.line(grant_id)["room"] for grant_id in (3, 5, 7)] == [40, 0, 0]

    # The upgrade has parted the days that nobody had ruled on.
    admin.decide(1, 2, {"accept": 400})

    # Those on a matched receipt take one ruling, which leaves the match as it was.
    november = admin.line(6, 2)
    assert november["room"] == 0 and november["margin"]["wordings"] == 3
    admin.call("matching/unlink_chosen", grant_id=6, number=2, chosen=november["seen"])
    admin.decide(6, 2, {"accept": 250})
    assert admin.line(7)["room"] == 0

    assert admin.line(8)["margin"]["near_matches"][0]["comparison"]["is_told_apart"]
    admin.decide(8, 1, {"accept": 90})
    admin.decide(8, 2, {"accept": 90})
