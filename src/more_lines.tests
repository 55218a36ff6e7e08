import calls { Edit, ExportCall }
import tasks
import server/scenarios { TestClient, anonymous, kill, start, wait }
import ../share/expense { Expense }
import ./account { signed_in }
import ./awards { Award, award }
import ./closings { close_grant, seen_balance, stage_of }
import ./line { expense_of }
import ./main { play }
import ./matching { rule_on }
import ./people { invited }
import ./report { add, answer_line, report_for, reported, send_lines, sending_more }
import ./review { account_of, deciding, reviewed_line }

with scenarios

pub fn day(text: Str) -> time.Date { time.Date.parse(text) else panic("that's a date") }

pub fn inviting(grant: Award, due: Str = "2027-03-15") -> ExportCall<()> {
  Server.more_lines.invite(grant.id, "Please list other spending.", day(due))
}

// The call that withdraws the invitation that's open now.
pub fn withdrawing(grant: Award) -> ExportCall<()> {
  invitation = report_for(grant).invitation else panic("no invitation is open")
  Server.more_lines.withdraw(grant.id, Seen.of(invitation))
}

// A $1,000 grant, with $600 accepted on its first line, and $300 disallowed on its second.
pub fn decided_report(reviewer: TestClient) -> Award {
  expenses = [expense_of("Hall", "231", 600, 600), expense_of("Wine", "88", 300, 300)]
  choir = reported(reviewer, "Choir", 1000, expenses)
  reviewer.send(deciding(choir, 1, :accept(600)))
  reviewer.send(deciding(choir, 2, :disallow))
  choir
}

// What has happened since `decided_report`.
fn later_entries(reader: TestClient, grant: Award) -> List<Text> {
  entries = account_of(reader, grant).daybook
  entries[4..].map(entry => "{entry.author}: {entry.text}")
}

test "an invitation holds up the closing, even after a restart, until it's withdrawn" {
  play(() => {
    admin = signed_in("admin")
    choir = decided_report(admin)
    expect stage_of(admin, choir) is :ready_to_close
    admin.send(inviting(choir))
    kill()
    start([])
    expect report_for(choir).invitation is some(invitation)
      and (invitation.message, invitation.due) == ("Please list other spending.", day("2027-03-15"))
    expect stage_of(admin, choir) is :invited
    expect close_grant(admin, choir) fails e and e.code == "open_invitation"

    admin.send(withdrawing(choir))
    expect report_for(choir).invitation is none and stage_of(admin, choir) is :ready_to_close
    close_grant(admin, choir)
    expect later_entries(invited("al", :auditor).0, choir) == [
      "Admin: Invited more lines, due Mar 15, 2027: “Please list other spending.”",
      "Admin: Withdrew the invitation to add lines",
      "Admin: Closed the grant, with $400.00 to be returned",
    ]
  })
}

test "more lines are invited only on the sent report of an open grant, one invitation at a time" {
  play(() => {
    admin = signed_in("admin")
    (unsent, choir) = (award(admin, "Pantry", 1000), decided_report(admin))
    expect admin.send(inviting(unsent)) fails e and e.message.contains("hasn't been sent")

    admin.send(inviting(choir))
    expect admin.send(inviting(choir)) fails e and e.message.contains("already")

    admin.send(withdrawing(choir))
    close_grant(admin, choir)
    expect admin.send(inviting(choir)) fails e and e.message.contains("has been closed")
  })
}

test "an invitation's message isn't blank, and has up to 1,000 characters" {
  (words, status): (Text, Int) =
    each(("", 400), ("  ", 400), ("é".repeat(1000), 200), ("é".repeat(1001), 400))
  play(() => {
    admin = signed_in("admin")
    choir = decided_report(admin)
    body = "\{\"id\":{choir.id},\"words\":\"{words}\",\"due\":\"2027-03-15\"}"
    expect admin.post("/_calls/more_lines/invite", body).status() == status
  })
}

test "an auditor, or someone who has only a code, can't invite or withdraw" {
  play(() => {
    (admin, (reviewer, _)) = (signed_in("admin"), invited("bo", :reviewer))
    (outsider, status) = if each(true, false) {
      (invited("al", :auditor).0, 403)
    } else {
      (anonymous(), 401)
    }

    choir = decided_report(admin)
    expect outsider.post_call(inviting(choir)).status() == status
    reviewer.send(inviting(choir))
    expect outsider.post_call(withdrawing(choir)).status() == status
    reviewer.send(withdrawing(choir))
  })
}

test "only the invitation that was seen is withdrawn, though another has its message and date" {
  play(() => {
    admin = signed_in("admin")
    choir = decided_report(admin)
    admin.send(inviting(choir))
    late = withdrawing(choir)
    admin.send(withdrawing(choir))
    expect admin.send(late) fails e and e.code == "no_invitation"
    admin.send(inviting(choir))
    expect admin.send(late) fails e and e.code == "changed_elsewhere"
  })
}

test "a line to review, or a query, comes before an invitation in the list" {
  play(() => {
    admin = signed_in("admin")
    choir = decided_report(admin)
    admin.send(inviting(choir))
    admin.send(deciding(choir, 2, :query, "Was it for the concert?"))
    expect stage_of(admin, choir) is :queried
    answer_line(choir, 2, expense_of("Wine", "88", 300, 300), "It was")
    expect stage_of(admin, choir) is :to_review
    admin.send(deciding(choir, 2, :disallow))
    expect stage_of(admin, choir) is :invited

    // A lower cost in another report needs a review too.
    _ = reported(admin, "Pantry", 1000, [expense_of("Hall", "231", 100, 100)])
    expect stage_of(admin, choir) is :to_review
  })
}

// ## The grantee's side

pub fn music() -> Expense { expense_of("Music", "17", 250, 250) }
pub fn bus() -> Expense { expense_of("Bus", "5", 200, 200) }

fn change(grant: Award, number: Int, expense: Expense) {
  edited = Edit.of(report_for(grant).lines[number - 1].expense, expense)
  _ = anonymous().send(Server.report.change_line(grant.code, number, edited))
}

fn remove(grant: Award, number: Int) {
  seen = Seen.of(report_for(grant).lines[number - 1])
  anonymous().send(Server.report.remove_line(grant.code, seen))
}

// The choir has been invited, and has drafted line 3.
pub fn drafted_report(reviewer: TestClient) -> Award {
  choir = decided_report(reviewer)
  reviewer.send(inviting(choir))
  add(choir, music())
  choir
}

test "new lines are reviewed like any other, within the same award" {
  play(() => {
    admin = signed_in("admin")
    choir = decided_report(admin)
    first = report_for(choir)
    expect add(choir, music()) fails e and e.message.contains("ask the foundation")
    admin.send(inviting(choir))
    for expense in [music(), bus()] { add(choir, expense) }
    anonymous().send(sending_more(choir))

    account = account_of(admin, choir)
    expect account.lines.map(line => (line.number, line.line.added_at is not none))
      == [(1, false), (2, false), (3, true), (4, true)]
    expect account.claimed == 1350 and stage_of(admin, choir) is :to_review
    expect report_for(choir).lines[..2] == first.lines and account.submission == first.submission
    expect later_entries(admin, choir)[1] == "The grantee: Sent 2 more lines, from Eve, 555-0199"

    admin.send(deciding(choir, 3, :accept(250)))
    expect admin.send(deciding(choir, 4, :accept(150.01))) fails e
      and e.message == "That's more than the award has left, which is $150.00."
    admin.send(deciding(choir, 4, :accept(150)))
    expect add(choir, music()) fails e and e.message.contains("ask the foundation")
    close_grant(admin, choir)
    expect report_for(choir).closing?.to_return == 0
  })
}

test "only the new lines can be changed or removed, and the report can't be sent again" {
  play(() => {
    choir = drafted_report(signed_in("admin"))
    refusal = "This line has been sent, so it can be changed only if it's queried."
    for number in 1..=2 {
      expect change(choir, number, bus()) fails e and e.message == refusal
      expect remove(choir, number) fails e and e.message == refusal
    }

    expect send_lines(choir, report_for(choir).lines) fails e and e.message.contains("been sent")
    change(choir, 3, bus())
    expect report_for(choir).lines[2].expense == bus()
    remove(choir, 3)
    add(choir, music())
    expect report_for(choir).lines.map(line => line.number) == [1, 2, 4]
  })
}

test "a query and its answer leave the new lines unsent, and don't stop a screen from sending" {
  play(() => {
    admin = signed_in("admin")
    choir = drafted_report(admin)
    late = sending_more(choir)
    admin.send(deciding(choir, 2, :query, "Was it for the concert?"))
    expect stage_of(admin, choir) is :queried
    answer_line(choir, 2, none, "No")
    expect stage_of(admin, choir) is :invited and report_for(choir).lines[2].status is :draft
    anonymous().send(late)
    expect report_for(choir).lines.map(line => line.status)
      == [:accepted(600), :withdrawn, :waiting]
  })
}

test "new lines aren't sent if another volunteer has added, changed or removed one" {
  play(() => {
    choir = drafted_report(signed_in("admin"))
    late = sending_more(choir)
    match each(0..3) {
      0 => add(choir, bus())
      1 => change(choir, 3, bus())
      else => remove(choir, 3)
    }

    expect anonymous().send(late) fails e and e.code == "changed_elsewhere"
  })
}

test "a withdrawn invitation's lines are kept, through a closing, for the next one" {
  play(() => {
    admin = signed_in("admin")
    choir = drafted_report(admin)
    late = sending_more(choir)
    admin.send(withdrawing(choir))
    expect change(choir, 3, bus()) fails e and e.message.contains("ask the foundation")
    expect remove(choir, 3) fails e and e.message.contains("ask the foundation")
    expect anonymous().send(late) fails e and e.code == "no_invitation"
    expect report_for(choir).claimed == 900 and report_for(choir).lines[2].status is :draft
    close_grant(admin, choir)
    expect report_for(choir).closing?.to_return == 400

    admin.send(Server.closings.reopen(choir.id, seen_balance(admin, choir)))
    admin.send(inviting(choir))
    anonymous().send(sending_more(choir))
    admin.send(deciding(choir, 3, :accept(250)))
    close_grant(admin, choir)
    expect report_for(choir).closing?.to_return == 150
  })
}

test "“nothing to add” ends the invitation that was seen, and no other" {
  play(() => {
    admin = signed_in("admin")
    choir = decided_report(admin)
    admin.send(inviting(choir))
    for_first = sending_more(choir)
    admin.send(withdrawing(choir))
    admin.send(inviting(choir))
    expect anonymous().send(for_first) fails e and e.code == "changed_elsewhere"

    late_withdrawal = withdrawing(choir)
    anonymous().send(sending_more(choir))
    expect stage_of(admin, choir) is :ready_to_close
    expect admin.send(late_withdrawal) fails e and e.code == "no_invitation"
    expect later_entries(admin, choir) == [
      "Admin: Invited more lines, due Mar 15, 2027: “Please list other spending.”",
      "Admin: Withdrew the invitation to add lines",
      "Admin: Invited more lines, due Mar 15, 2027: “Please list other spending.”",
      "The grantee: Sent no more lines, from Eve, 555-0199",
    ]
  })
}

test "the limit of 300 counts sent and unsent lines, and the last may be sent late" {
  set_time_limit(5m)
  play(() => {
    admin = signed_in("admin")
    expenses = List.filled_by(299, i => expense_of("Hall", "{i}", 1, 1))
    choir = reported(admin, "Choir", 1000, expenses)
    admin.send(inviting(choir, due: "2027-03-01"))
    wait(24h)
    add(choir, music())
    expect add(choir, bus()) fails e and e.message.contains("up to 300")
    anonymous().send(sending_more(choir))
    expect report_for(choir).claimed == 549 and report_for(choir).lines[299].number == 300
  })
}

// ## Receipts

fn hale(number: Str) -> Expense { expense_of("Hale", number, 412.80, 412.80) }

fn send_invited(reviewer: TestClient, grant: Award, expenses: [Expense]) {
  reviewer.send(inviting(grant))
  for expense in expenses { add(grant, expense) }
  anonymous().send(sending_more(grant))
}

test "a new line that's a slip from an earlier one isn't accepted until that's ruled on" {
  play(() => {
    admin = signed_in("admin")
    came_first = each(true, false)
    choir = reported(admin, "Choir", 1000, if came_first { [hale("2041")] } else { [] })
    if not came_first { send_invited(admin, choir, [hale("2041")]) }
    admin.send(deciding(choir, 1, :accept(412.80)))
    send_invited(admin, choir, [hale("2014")])

    found = reviewed_line(admin, choir, 2).margin.near_matches
    expect found.map(near => (near.claim.number, near.likeness)) == [(1, :slip_in_number)]
    expect admin.send(deciding(choir, 2, :accept(412.80))) fails e and e.code == "open_match"
    rule_on(admin, choir, :different)
    admin.send(deciding(choir, 2, :accept(412.80)))
  })
}

test "lines that were sent together aren't a slip apart, in the report or under one invitation" {
  play(() => {
    (admin, both) = (signed_in("admin"), [hale("2041"), hale("2014")])
    came_first = each(true, false)
    choir = reported(admin, "Choir", 1000, if came_first { both[..] } else { [] })
    if not came_first { send_invited(admin, choir, both) }
    margins = account_of(admin, choir).lines.map(line => line.margin)
    expect margins.size == 2
    expect margins.all(margin => margin.shared is none and margin.near_matches.is_empty())
  })
}

test "a new line that repeats an earlier one is on the same receipt" {
  play(() => {
    admin = signed_in("admin")
    choir = reported(admin, "Choir", 1000, [hale("2041")])
    admin.send(deciding(choir, 1, :accept(412.80)))
    send_invited(admin, choir, [hale("2041")])
    repeated = reviewed_line(admin, choir, 2)
    expect repeated.margin.shared?.tally.claimed == 825.60 and repeated.room == 0
    expect admin.send(deciding(choir, 2, :accept(0.01))) fails e and e.code == "over_cost"
  })
}

test "a new line's lower cost holds up another grant, from when it's sent" {
  play(() => {
    admin = signed_in("admin")
    choir = decided_report(admin)
    pantry = reported(admin, "Pantry", 1000, [expense_of("Music", "17", 300, 200)])
    admin.send(deciding(pantry, 1, :accept(200)))
    admin.send(inviting(choir))
    add(choir, expense_of("Music", "17", 100, 100))
    expect stage_of(admin, pantry) is :ready_to_close

    anonymous().send(sending_more(choir))
    expect stage_of(admin, pantry) is :to_review
    expect close_grant(admin, pantry) fails e and e.code == "over_cost"
    expect reviewed_line(admin, choir, 3).room == 0
  })
}

// ## At the same time

// Returns whether each call succeeded. One that didn't has to have been refused in the usual way.
fn race(clients: [TestClient], requests: [ExportCall<()>]) -> List<Bool> {
  statuses = tasks.map_index(requests.size, i => clients[i].post_call(requests[i]).status())
  expect statuses.all(status => status is 200 | 400)
  statuses.map(status => status == 200)
}

test "if two reviewers invite as a third closes the grant, only one of them succeeds" {
  play(() => {
    simulate(only: [], () => {
      reviewers = [signed_in("admin"), invited("bo", :reviewer).0, invited("cy", :reviewer).0]
      choir = decided_report(reviewers[0])
      closing = Server.closings.close(choir.id, seen_balance(reviewers[0], choir))
      worked = race(reviewers, [inviting(choir), closing, inviting(choir)])
      expect worked.count(it => it) == 1
      expect (report_for(choir).closing is none, report_for(choir).invitation is none)
        == (not worked[1], worked[1])
    })
  })
}

test "if two volunteers send as the invitation is withdrawn, only one of them succeeds" {
  play(() => {
    simulate(only: [], () => {
      admin = signed_in("admin")
      choir = drafted_report(admin)
      requests = [sending_more(choir), withdrawing(choir), sending_more(choir)]
      worked = race([anonymous(), copy admin, anonymous()], requests)
      expect worked.count(it => it) == 1 and later_entries(admin, choir).size == 2
      expect report_for(choir).lines[2].status == if worked[1] { :draft } else { :waiting }
    })
  })
}

test "if one volunteer adds a line as another sends, only one of them succeeds" {
  play(() => {
    simulate(only: [], () => {
      choir = drafted_report(signed_in("admin"))
      adding = Server.report.add_line(choir.code, bus())
      worked = race([anonymous(), anonymous()], [sending_more(choir), adding])
      expect worked[0] != worked[1]
      expect report_for(choir).lines[2..].map(line => line.status.name).join(" ")
        == if worked[0] { "waiting" } else { "draft draft" }
    })
  })
}
