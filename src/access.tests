// Who can see and do what, by any route. These tests find each export by themselves.
import calls { Edit, Seen }
import server/access_test { Customer }
import server/scenarios { Reply, TestClient, anonymous }
import server/two_worlds
import ./account { joined, signed_in }
import ./awards { Award, award }
import ./line { Line, expense_of }
import ./main { play }
import ./margin { Comparison }
import ./matching
import ./closings { close_grant, stage_of }
import ./more_lines { decided_report, inviting, withdrawing }
import ./people { invited }
import ./report { add, answer_line, report_for, reported, send_lines, sending_more }
import ./review { deciding, seen_line }
import ./notes
import ./letters
import ./overview

with scenarios

test "each route refuses the people that it isn't for" {
  set_time_limit(5m)

  // Everyone at the desk reads the same book. The tests below keep grantees apart.
  access_test.run(play, set_up_users, [:shared("/*")])
}

// Each of these lists what a lower role may use after `except`, so that a route that's added later
// is refused too.
const for_everyone =
  "/_calls/account/* /_calls/report/* /_calls/reset/* /_calls/session /_calls/sign_out"

const only_for_the_desk = "/_calls/* except {for_everyone}"
const only_for_reviewers = "{only_for_the_desk} /_calls/overview/* /_calls/review/account"
const only_for_admins = """
  /_calls/closings/reopen /_calls/samples/*
  /_calls/people/* except /_calls/people/list /_calls/people/invite /_calls/people/withdraw
  /_calls/people/set_disabled
  """

// This is called for each of two users, on one server.
fn set_up_users(name: Str) -> Customer {
  (auditor, signed_out, admin) = (joined(name), joined("old-{name}"), signed_in("admin"))
  expect signed_out.post("/_calls/sign_out", "").status() == 204
  ((clerk, _), (leaver, leaver_id)) =
    (invited("clerk-{name}", :reviewer), invited("left-{name}", :reviewer))

  grant =
    reported(admin, name, 500, [expense_of(name, "7", 100, 60), expense_of(name, "07", 100, 5)])
  admin.send(Server.notes.add(grant.id, 1, "About {name}"))
  admin.send(inviting(grant))
  admin.send(withdrawing(grant))
  admin.send(inviting(grant))
  admin.send(Server.people.set_disabled(leaver_id, true))
  Customer {
    people: [auditor],
    staff: [admin, copy clerk],
    staff_only: [only_for_reviewers],
    refused: [
      (signed_out, "/_calls/account/my_name {only_for_the_desk}"),
      (leaver, only_for_the_desk),
      (clerk, only_for_admins),
    ],
  }
}

// ## Secrets
// Each scene is played twice, changing only a secret, and fails if any route then sends an outsider
// something different.

test "only staff can tell what a member's email address is" {
  set_time_limit(5m)
  two_worlds.run(play, worlds => {
    (admin, (bo, _)) = (signed_in("admin"), invited("bo"))
    _ = worlds.secretly_either(
      owner: admin,
      outsiders: [bo, anonymous()],
      () => admin.post_call(Server.people.invite("Ann", "ann@example.com", :auditor)),
      () => admin.post_call(Server.people.invite("Ann", "amy@example.com", :auditor)),
    )
  })
}

test "a grantee can't tell that their receipt is used up, or that the staff have made a note" {
  set_time_limit(5m)
  two_worlds.run(play, worlds => {
    admin = signed_in("admin")
    choir = award(admin, "Choir", 500)
    pantry = reported(admin, "Pantry", 500, [expense_of("Hall", "7", 100, 100)])
    accepting = deciding(pantry, 1, :accept(100))

    // The outsider is given every code that the scene or the owner has seen. So the pantry's is
    // replaced, and the owner is an auditor, who can't read the new one.
    admin.send(Server.letters.replace_code(pantry.id, Seen.of(pantry.code)))
    _ = worlds.secretly(owner: invited("al", :auditor).0, outsiders: [anonymous()], () => {
      admin.send(accepting)
      admin.post_call(Server.notes.add(choir.id, none, "Watch this one"))
    })

    do_all_that_a_grantee_can(admin, choir)
  })
}

test "a grantee can't tell that any other grant exists, or what it claims" {
  set_time_limit(5m)
  two_worlds.run(play, worlds => {
    admin = signed_in("admin")
    choir = award(admin, "Choir", 500)
    _ = worlds.secretly(owner: invited("al", :auditor).0, outsiders: [anonymous()], () => {
      // These are on both of the choir's receipts, at another cost, and on a near match.
      pantry = reported(admin, "Pantry", 500, [
        expense_of("Hall", "7", 90, 90), expense_of("Hall", "8", 5, 5),
        expense_of("Hall rental", "8", 100, 5),
      ])
      admin.send(deciding(pantry, 1, :accept(90)))
      admin.send(deciding(pantry, 2, :query, "Which evening?"))
      admin.send(inviting(pantry))
      admin.post_call(Server.letters.replace_code(pantry.id, Seen.of(pantry.code)))
    })

    do_all_that_a_grantee_can(admin, choir)
  })
}

// A reviewer can read a code, and so open a draft as its grantee. So this can't use two_worlds,
// whose outsiders would do that.
test "nothing that the desk reads depends on a draft, or has a code in it" {
  play(() => {
    (admin, (auditor, _)) = (signed_in("admin"), invited("al", :auditor))
    choir = reported(admin, "Choir", 500, [expense_of("Hall", "7", 100, 60)])
    pantry = award(admin, "Pantry", 500)
    before = all_that_the_desk_reads(auditor)
    for supplier in ["Hall", "Hall rental", "Florist", "Florist"] {
      anonymous().send(Server.report.add_line(pantry.code, expense_of(supplier, "7", 5, 5)))
    }

    expect all_that_the_desk_reads(auditor) == before
    expect all_that_the_desk_reads(admin) == before

    send_lines(pantry, report_for(pantry).lines)
    for i, body in all_that_the_desk_reads(auditor) {
      expect body != before[i] and not body.contains(choir.code) and not body.contains(pantry.code)
    }
  })
}

// The pantry has $200 accepted of a receipt that it says cost $300.
fn accepted_music(admin: TestClient) -> Award {
  pantry = reported(admin, "Pantry", 1000, [expense_of("Music", "17", 300, 200)])
  admin.send(deciding(pantry, 1, :accept(200)))
  pantry
}

test "an invited line counts for nothing at the desk until it's sent" {
  play(() => {
    admin = signed_in("admin")
    (choir, pantry) = (decided_report(admin), accepted_music(admin))
    admin.send(inviting(choir))
    choosing = Server.matching.choices(pantry.id, 1, choir.id)
    (before, choices) = (all_that_the_desk_reads(admin), admin.send(choosing))

    // These would dispute the pantry's cost, be a near match, and repeat the choir's own line.
    for (supplier, number) in [("Music", "17"), ("Music shop", "17"), ("Hall", "231")] {
      add(choir, expense_of(supplier, number, 100, 100))
      expect all_that_the_desk_reads(admin) == before and admin.send(choosing) == choices
    }

    draft = seen_line(choir, 3)
    for call in [
      Server.matching.link(Seen.of(Comparison { ..choices[0].comparison, second: draft })),
      Server.notes.add(choir.id, 3, "Hm"),
      deciding(choir, 3, :disallow),
    ] {
      expect admin.send(call) fails e and e.message == "That line isn't in the report."
    }

    expect stage_of(admin, pantry) is :ready_to_close
    close_grant(admin, pantry)
  })
}

test "a new line's lower cost tells its sender nothing of the grant that it holds up" {
  set_time_limit(5m)
  two_worlds.run(play, worlds => {
    admin = signed_in("admin")
    choir = decided_report(admin)
    _ = worlds.secretly(owner: invited("al", :auditor).0, outsiders: [anonymous()], () => {
      pantry = accepted_music(admin)
      admin.post_call(Server.letters.replace_code(pantry.id, Seen.of(pantry.code)))
    })

    admin.send(inviting(choir))
    music = expense_of("Music", "17", 100, 100)
    for _ in 0..2 { add(choir, music) }
    anonymous().send(Server.report.remove_line(choir.code, Seen.of(report_for(choir).lines[3])))
    anonymous().send(sending_more(choir))
    admin.send(deciding(choir, 3, :query, "Was that the whole cost?"))
    answer_line(choir, 3, music, "It was")
    expect report_for(choir).claimed == 1000
  })
}

test "in matching by hand, a draft's line is just like one that doesn't exist" {
  play(() => {
    admin = signed_in("admin")
    choir = reported(admin, "Choir", 500, [expense_of("Hall", "7", 100, 60)])
    pantry = award(admin, "Pantry", 500)
    before = attempts_to_match(admin, choir, pantry)
    for supplier in ["Hall", "Florist"] {
      anonymous().send(Server.report.add_line(pantry.code, expense_of(supplier, "7", 5, 5)))
    }

    expect attempts_to_match(admin, choir, pantry) == before
    expect before.map(((status, _)) => status) == [200, 200] + List.filled(14, 404)
  })
}

// Tries the choir's first line with the pantry's first two, which are new drafts if they exist.
fn attempts_to_match(admin: TestClient, choir: Award, pantry: Award) -> List<(Int, Text)> {
  var replies: List<Reply> = [
    admin.post_call(Server.matching.sent_reports()),
    admin.post_call(Server.matching.choices(choir.id, 1, pantry.id)),
  ]

  for number in 1..=2 {
    sent = seen_line(choir)
    draft = Line { grant_id: pantry.id, number, expense: expense_of("Hall", "7", 5, 5) }.seen()
    replies.push(admin.post_call(Server.matching.choices(pantry.id, number, choir.id)))
    replies.push(admin.post_call(Server.matching.leavers(pantry.id, number)))
    replies.push(admin.post_call(Server.matching.unlink(Seen.of(draft))))
    for (first, second) in [(sent, draft), (draft, sent)] {
      seen = Seen.of(Comparison { first, second, is_told_apart: false })
      replies.push(admin.post_call(Server.matching.link(seen)))
      unmatching = Server.matching.unlink_chosen(first.grant_id, first.number, Seen.of(second))
      replies.push(admin.post_call(unmatching))
    }
  }

  replies.map(reply => (reply.status(), Text(reply.body)))
}

fn all_that_the_desk_reads(client: TestClient) -> List<Text> {
  replies: List<Reply> = [
    client.post_call(Server.overview.grants()),
    client.post_call(Server.overview.shared_receipts()),
    client.post_call(Server.review.account(1)),
    client.post_call(Server.review.account(2)),
    client.get("/desk/grants.csv"),
  ]

  replies.map(reply => Text(reply.body))
}

fn do_all_that_a_grantee_can(admin: TestClient, grant: Award) {
  (first, hall) = (expense_of("Hall", "8", 100, 10), expense_of("Hall", "7", 100, 100))
  for _ in 0..2 { anonymous().send(Server.report.add_line(grant.code, first)) }
  _ = anonymous().send(Server.report.change_line(grant.code, 1, Edit.of(first, hall)))
  anonymous().send(Server.report.remove_line(grant.code, Seen.of(report_for(grant).lines[1])))
  send_lines(grant, report_for(grant).lines)
  admin.send(deciding(grant, 1, :query, "Which evening?"))
  answer_line(grant, 1, hall, "The 4th")
  expect report_for(grant).claimed == 100
  admin.send(deciding(grant, 1, :query, "Was it yours?"))
  answer_line(grant, 1, none, "No")

  admin.send(inviting(grant))
  add(grant, first)
  admin.send(withdrawing(grant))
  admin.send(inviting(grant))
  anonymous().send(sending_more(grant))
  expect report_for(grant).claimed == 10
}
