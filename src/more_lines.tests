import calls { ExportCall }
import server/scenarios { TestClient, anonymous, kill, start }
import ./account { signed_in }
import ./awards { Award, award }
import ./closings { close_grant, stage_of }
import ./line { expense_of }
import ./main { play }
import ./people { invited }
import ./report { answer_line, report_for, reported }
import ./review { deciding }

with scenarios

pub fn day(text: Str) -> time.Date { time.Date.parse(text) else panic("that's a date") }

pub fn inviting(grant: Award, due: Str = "2027-03-15") -> ExportCall<()> {
  Server.more_lines.invite(grant.id, "Please list other spending.", day(due))
}

// The call that withdraws the invitation that's open now.
pub fn withdrawing(grant: Award) -> ExportCall<()> {
  invitation = report_for(grant).invitation else panic("no invitation is open")
  Server.more_lines.withdraw(grant.id, Seen.of(invitation))
}

// A $1,000 grant, with $600 accepted on its first line, and $300 disallowed on its second.
pub fn decided_report(reviewer: TestClient) -> Award {
  expenses = [expense_of("Hall", "231", 600, 600), expense_of("Wine", "88", 300, 300)]
  choir = reported(reviewer, "Choir", 1000, expenses)
  reviewer.send(deciding(choir, 1, :accept(600)))
  reviewer.send(deciding(choir, 2, :disallow))
  choir
}

// What has happened since `decided_report`.
fn later_entries(reader: TestClient, grant: Award) -> List<Text> {
  entries = reader.send(Server.review.account(grant.id)).daybook
  entries[4..].map(entry => "{entry.author}: {entry.text}")
}

test "an invitation holds up the closing, even after a restart, until it's withdrawn" {
  play(() => {
    admin = signed_in("admin")
    choir = decided_report(admin)
    expect stage_of(admin, choir) is :ready_to_close
    admin.send(inviting(choir))
    kill()
    start([])
    expect report_for(choir).invitation is some(invitation)
      and (invitation.message, invitation.due) == ("Please list other spending.", day("2027-03-15"))
    expect stage_of(admin, choir) is :invited
    expect close_grant(admin, choir) fails e and e.code == "open_invitation"

    admin.send(withdrawing(choir))
    expect report_for(choir).invitation is none and stage_of(admin, choir) is :ready_to_close
    close_grant(admin, choir)
    expect later_entries(invited("al", :auditor).0, choir) == [
      "Admin: Invited more lines, due 2027-03-15: “Please list other spending.”",
      "Admin: Withdrew the invitation to add lines",
      "Admin: Closed the grant, with $400.00 to be returned",
    ]
  })
}

test "more lines are invited only on the sent report of an open grant, one invitation at a time" {
  play(() => {
    admin = signed_in("admin")
    (unsent, choir) = (award(admin, "Pantry", 1000), decided_report(admin))
    expect admin.send(inviting(unsent)) fails e and e.message.contains("hasn't been sent")

    admin.send(inviting(choir))
    expect admin.send(inviting(choir)) fails e and e.message.contains("already")

    admin.send(withdrawing(choir))
    close_grant(admin, choir)
    expect admin.send(inviting(choir)) fails e and e.message.contains("has been closed")
  })
}

test "an invitation's message isn't blank, and has up to 1,000 characters" {
  (words, status): (Text, Int) =
    each(("", 400), ("  ", 400), ("é".repeat(1000), 200), ("é".repeat(1001), 400))
  play(() => {
    admin = signed_in("admin")
    choir = decided_report(admin)
    body = "\{\"id\":{choir.id},\"words\":\"{words}\",\"due\":\"2027-03-15\"}"
    expect admin.post("/_calls/more_lines/invite", body).status() == status
  })
}

test "an auditor, or someone who has only a code, can't invite or withdraw" {
  play(() => {
    (admin, (reviewer, _)) = (signed_in("admin"), invited("bo", :reviewer))
    (outsider, status) = if each(true, false) {
      (invited("al", :auditor).0, 403)
    } else {
      (anonymous(), 401)
    }

    choir = decided_report(admin)
    expect outsider.post_call(inviting(choir)).status() == status
    reviewer.send(inviting(choir))
    expect outsider.post_call(withdrawing(choir)).status() == status
    reviewer.send(withdrawing(choir))
  })
}

test "only the invitation that was seen is withdrawn, though another has its message and date" {
  play(() => {
    admin = signed_in("admin")
    choir = decided_report(admin)
    admin.send(inviting(choir))
    late = withdrawing(choir)
    admin.send(withdrawing(choir))
    expect admin.send(late) fails e and e.code == "no_invitation"
    admin.send(inviting(choir))
    expect admin.send(late) fails e and e.code == "changed_elsewhere"
  })
}

test "a line to review, or a query, comes before an invitation in the list" {
  play(() => {
    admin = signed_in("admin")
    choir = decided_report(admin)
    admin.send(inviting(choir))
    admin.send(deciding(choir, 2, :query, "Was it for the concert?"))
    expect stage_of(admin, choir) is :queried
    answer_line(choir, 2, expense_of("Wine", "88", 300, 300), "It was")
    expect stage_of(admin, choir) is :to_review
    admin.send(deciding(choir, 2, :disallow))
    expect stage_of(admin, choir) is :invited

    // A lower cost in another report needs a review too.
    _ = reported(admin, "Pantry", 1000, [expense_of("Hall", "231", 100, 100)])
    expect stage_of(admin, choir) is :to_review
  })
}
