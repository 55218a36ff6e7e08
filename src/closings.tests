import calls { Edit, ExportCall }
import tasks
import server/scenarios { TestClient, anonymous, kill, start }
import ../share/sender { Sender }
import ./account { signed_in }
import ./awards { Award, award, terms_of }
import ./line { expense_of }
import ./main { play }
import ./matching { rule_on }
import ./overview { Stage }
import ./people { invited }
import ./report { answer_line, report_for, reported, send_lines }
import ./review { account_of, deciding, reviewed_line }

with scenarios

pub fn seen_balance(reviewer: TestClient, grant: Award) -> Seen<Balance> {
  Seen.of(account_of(reviewer, grant).balance)
}

pub fn close_grant(reviewer: TestClient, grant: Award) {
  reviewer.send(Server.closings.close(grant.id, seen_balance(reviewer, grant)))
}

// A $500 grant that's closed with $60 accepted, of a $100 receipt.
fn closed_grant(admin: TestClient) -> Award {
  choir = reported(admin, "Choir", 500, [expense_of("Hall", "7", 100, 60)])
  admin.send(deciding(choir, 1, :accept(60)))
  close_grant(admin, choir)
  choir
}

test "a grant closes to the penny once every line is decided, and stays so after a restart" {
  play(() => {
    admin = signed_in("admin")
    expenses = [
      expense_of("A", "1", 0.10, 0.10), expense_of("B", "2", 9, 9), expense_of("C", "3", 50, 50),
    ]
    choir = reported(admin, "Choir", 100.01, expenses)
    admin.send(deciding(choir, 1, :accept(0.10)))
    admin.send(deciding(choir, 2, :accept(0.20)))
    admin.send(deciding(choir, 3, each(:reconsider, :query), "Why?"))
    expect close_grant(admin, choir) fails e
      and e.message == "Every line has to be decided before the grant is closed."

    admin.send(deciding(choir, 3, :disallow))
    close_grant(admin, choir)
    kill()
    start([])
    expect report_for(choir).accepted == 0.30 and report_for(choir).closing?.to_return == 99.71
  })
}

test "a closed grant can't be decided, amended or closed again" {
  play(() => {
    admin = signed_in("admin")
    choir = closed_grant(admin)
    refusal = "This grant has been closed, so it can't be changed."
    decision = deciding(choir, 1, each(:accept(60), :disallow, :query, :reconsider), "Why?")
    expect admin.send(decision) fails e and e.message == refusal
    raise = Edit.of(terms_of("Choir", 500), terms_of("Choir", 600))
    expect admin.send(Server.awards.amend(choir.id, raise)) fails e and e.message == refusal
    expect close_grant(admin, choir) fails e and e.message == refusal
  })
}

test "a closed grant still holds its share of a receipt, even under another wording" {
  play(() => {
    admin = signed_in("admin")
    choir = closed_grant(admin)
    pantry = reported(admin, "Pantry", 500, [expense_of("Hall rental", "7", 100, 60)])
    rule_on(admin, each(choir, pantry), :same)
    expect admin.send(deciding(pantry, 1, :accept(40.01))) fails e and e.code == "over_cost"
    expect report_for(choir).closing?.to_return == 440
  })
}

test "a grant isn't closed while a receipt may have been paid twice" {
  play(() => {
    admin = signed_in("admin")
    choir = closed_grant(admin)
    pantry = reported(admin, "Pantry", 500, [expense_of("Hall rental", "7", 100, 60)])
    rule_on(admin, pantry, :different)
    admin.send(deciding(pantry, 1, :accept(60)))

    // The reviewer has second thoughts, and can't say that they're one receipt, with $120 on it.
    comparison = reviewed_line(admin, pantry).margin.near_matches[0].comparison
    admin.send(Server.matching.set_told_apart(Seen.of(comparison), false))
    expect rule_on(admin, pantry, :same) fails _
    expect close_grant(admin, pantry) fails e and e.code == "open_match"

    admin.send(deciding(pantry, 1, :reconsider))
    rule_on(admin, pantry, :same)
    admin.send(deciding(pantry, 1, :accept(40)))
    close_grant(admin, pantry)
    expect report_for(choir).accepted + report_for(pantry).accepted == 100
  })
}

test "closing with no report returns the whole award, and ends the draft" {
  play(() => {
    admin = signed_in("admin")
    choir = award(admin, "Choir", 500)
    adding = Server.report.add_line(choir.code, expense_of("Hall", "7", 100, 60))
    anonymous().send(adding)
    close_grant(admin, choir)
    expect report_for(choir).closing?.to_return == 500
    removing = Server.report.remove_line(choir.code, Seen.of(report_for(choir).lines[0]))
    expect anonymous().send(each(adding, removing)) fails e
      and e.message.contains("has been closed")
  })
}

test "a grant isn't closed on figures that have changed since they were seen" {
  play(() => {
    admin = signed_in("admin")
    choir = reported(admin, "Choir", 500, [expense_of("Hall", "7", 100, 60)])
    admin.send(deciding(choir, 1, :accept(60)))
    late = Server.closings.close(choir.id, seen_balance(admin, choir))
    admin.send(deciding(choir, 1, :disallow))
    expect admin.send(late) fails e and e.code == "changed_elsewhere"
  })
}

test "if one reviewer closes a grant as another queries it, only one of them succeeds" {
  play(() => {
    simulate(only: [], () => {
      reviewers = [signed_in("admin"), invited("bo", :reviewer).0]
      choir = reported(reviewers[0], "Choir", 500, [expense_of("Hall", "7", 100, 60)])
      reviewers[0].send(deciding(choir, 1, :disallow))
      requests: List<ExportCall<()>> = [
        Server.closings.close(choir.id, seen_balance(reviewers[0], choir)),
        deciding(choir, 1, :query, "Why?"),
      ]

      replies = tasks.map_index(2, i => reviewers[i].post_call(requests[i]))
      expect replies.count(reply => reply.status() == 200) == 1
      expect (report_for(choir).closing is none) == (report_for(choir).lines[0].status is :queried)
    })
  })
}

test "only an admin reopens a grant, and not while its money is marked as returned" {
  play(() => {
    (admin, (reviewer, _)) = (signed_in("admin"), invited("bo", :reviewer))
    choir = closed_grant(admin)
    expect reviewer.send(Server.closings.reopen(choir.id, seen_balance(admin, choir))) fails e
      and e.kind is :forbidden

    reviewer.send(Server.closings.set_repaid(choir.id, seen_balance(admin, choir), true))
    expect admin.send(Server.closings.reopen(choir.id, seen_balance(admin, choir))) fails e
      and e.message.contains("marked as returned")
    reviewer.send(Server.closings.set_repaid(choir.id, seen_balance(admin, choir), false))

    admin.send(Server.closings.reopen(choir.id, seen_balance(admin, choir)))
    admin.send(deciding(choir, 1, :accept(10)))
    close_grant(admin, choir)
    expect report_for(choir).closing?.to_return == 490
  })
}

// ## A disputed cost

pub fn stage_of(reviewer: TestClient, grant: Award) -> Stage {
  reviewer.send(Server.overview.grants())[grant.id - 1].stage
}

// The choir has $200 accepted of a receipt for "$300", and the pantry's draft says that it's $100.
fn dispute_in_draft(admin: TestClient) -> (Award, Award) {
  choir = reported(admin, "Choir", 1000, [expense_of("Hall", "231", 300, 200)])
  admin.send(deciding(choir, 1, :accept(200)))
  pantry = award(admin, "Pantry", 1000)
  anonymous().send(Server.report.add_line(pantry.code, expense_of("Hall", "231", 100, 100)))
  (choir, pantry)
}

fn dispute(admin: TestClient) -> (Award, Award) {
  (choir, pantry) = dispute_in_draft(admin)
  send_lines(pantry, report_for(pantry).lines)
  (choir, pantry)
}

test "a lower cost in a later report holds up the closing, until it's corrected" {
  play(() => {
    admin = signed_in("admin")
    (choir, pantry) = dispute_in_draft(admin)
    expect stage_of(admin, choir) is :ready_to_close
    before = report_for(choir)

    send_lines(pantry, report_for(pantry).lines)
    expect close_grant(admin, choir) fails e and e.code == "over_cost"
    expect stage_of(admin, choir) is :to_review and report_for(choir) == before

    admin.send(deciding(pantry, 1, :query, "Was that the whole cost?"))
    expect close_grant(admin, choir) fails e and e.code == "over_cost"
    expect stage_of(admin, choir) is :to_review and report_for(choir) == before

    answer_line(pantry, 1, expense_of("Hall", "231", 300, 100), "No, our share")
    close_grant(admin, choir)
    expect report_for(choir).closing?.to_return == 800
  })
}

test "a closing that's refused for a lower cost leaves no trace" {
  play(() => {
    admin = signed_in("admin")
    choir = reported(admin, "Choir", 1000, [expense_of("Hall", "231", 300, 300)])
    admin.send(deciding(choir, 1, :accept(300)))
    _ = reported(admin, "Pantry", 1000, [expense_of("Hall", "231", 100, 100)])
    expect close_grant(admin, choir) fails e
      and e.message
        == "Line 1's receipt has more accepted against it than the lowest cost that's given for it."
    expect report_for(choir).closing is none
    expect account_of(admin, choir).daybook.last()?.text == "Accepted $300.00 on line 1"
  })
}

test "a grant closes once its acceptance is within the lower cost, which may be undecided" {
  play(() => {
    admin = signed_in("admin")
    (choir, _) = dispute(admin)
    expect admin.send(deciding(choir, 1, :accept(100.01))) fails e and e.code == "over_cost"
    admin.send(deciding(choir, 1, :accept(100)))
    close_grant(admin, choir)
    expect report_for(choir).closing?.to_return == 900
  })
}

test "if a grant is closed just as a lower cost is sent, the sending always succeeds" {
  play(() => {
    simulate(only: [], () => {
      admin = signed_in("admin")
      (choir, pantry) = dispute_in_draft(admin)
      sender = Sender { name: "Di", contact: "di@example.com" }
      requests: List<ExportCall<()>> = [
        Server.closings.close(choir.id, seen_balance(admin, choir)),
        Server.report.send(pantry.code, Seen.of(report_for(pantry).lines), sender),
      ]

      clients = [copy admin, anonymous()]
      statuses = tasks.map_index(2, i => clients[i].post_call(requests[i]).status())
      expect (statuses[0], stage_of(admin, choir)) is (200, :money_owed) | (400, :to_review)
      expect statuses[1] == 200
    })
  })
}

test "a disallowed cost holds nothing up, and a lower one doesn't reopen a closed grant" {
  play(() => {
    admin = signed_in("admin")
    (choir, pantry) = dispute(admin)
    admin.send(deciding(pantry, 1, :disallow))
    close_grant(admin, choir)

    youth = reported(admin, "Youth club", 1000, [expense_of("Hall", "231", 50, 50)])
    expect report_for(choir).closing?.to_return == 800 and stage_of(admin, choir) is :money_owed
    expect reviewed_line(admin, youth).room == 0
  })
}
