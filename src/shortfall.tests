import calls { Edit }
import test_tabs { css }
import server/scenarios { TestClient, becomes_true, kill, start }
import ../share/expense { Expense }
import ./account { signed_in }
import ./awards { Award, terms_of }
import ./closings { close_grant }
import ./line { Decision, expense_of }
import ./main { play }
import ./matching { rule_on }
import ./more_lines { inviting }
import ./report { add, report_for, reported, sending_more }
import ./report_page { open_report }
import ./review { deciding, reviewed_line }
import ./review_page { open_account }

with scenarios, test_tabs

const shared_receipt =
  "This receipt's cost is given as $300.00, and $200.00 of it had already been accepted."

fn hall(cost: Amount, claimed: Amount) -> Expense { expense_of("Hall", "231", cost, claimed) }

fn reasons(grant: Award) -> List<Text> { report_for(grant).lines.map(line => Text(line.reason)) }

// The award has $150 left for line 2, which claims $200.
fn nearly_spent(admin: TestClient) -> Award {
  choir = reported(admin, "Choir", 1000, [hall(850, 850), expense_of("Bus", "5", 200, 200)])
  admin.send(deciding(choir, 1, :accept(850)))
  choir
}

// The receipt has $100 left for line 2, which claims $200.
fn listed_twice(admin: TestClient, later: [Expense] = []) -> Award {
  choir = reported(admin, "Choir", 1000, [hall(300, 200), hall(300, 200)] + later)
  admin.send(deciding(choir, 1, :accept(200)))
  choir
}

fn amend(admin: TestClient, grant: Award, amount: Amount) {
  change = Edit.of(report_for(grant).terms, terms_of("Choir", amount))
  _ = admin.send(Server.awards.amend(grant.id, change))
}

test "both sides are shown that the award ran out, even after the closing and a restart" {
  play(() => {
    admin = signed_in("admin")
    choir = nearly_spent(admin)
    (desk, grantee) = (open_account(admin, choir), open_report(choir))
    desk.click("Accept part of line 2")
    desk.click("Accept this amount")
    shown: List<Text> = ["Reason: Only $150.00 of the award was left."]
    expect desk.texts(css("#line-2 .reason")) == shown
    expect becomes_true(5s, () => grantee.texts(css(".reason")) == shown)

    close_grant(admin, choir)
    kill()
    start([])
    expect report_for(choir).closing?.to_return == 0
    expect reasons(choir) == ["", "Only $150.00 of the award was left."]
    for tab in [desk, grantee] {
      tab.reload()
      expect tab.texts(css(".reason")) == shown
    }
  })
}

test "a line gets the receipt's reason only for all its room, and with nothing typed" {
  play(() => {
    (decision, typed, reason) = each(
      (Decision.accept(100), "", shared_receipt),
      (Decision.accept(100), "   ", shared_receipt),
      (Decision.accept(100), "\n\t\u{a0}", shared_receipt),
      (:accept(100), "Listed twice.", "Listed twice."),
      (:accept(99.99), "", ""),
      (:disallow, "", ""),
    )
    admin = signed_in("admin")
    choir = listed_twice(admin)
    admin.send(deciding(choir, 2, decision, typed))
    expect reasons(choir) == ["", reason]
  })
}

test "an acceptance that's refused leaves no reason" {
  play(() => {
    admin = signed_in("admin")
    choir = listed_twice(admin)
    expect admin.send(deciding(choir, 2, :accept(100.01))) fails e and e.code == "over_cost"
    expect reasons(choir) == ["", ""]
  })
}

test "a line that's accepted in full has no reason, though it takes all that was left" {
  play(() => {
    admin = signed_in("admin")
    choir = reported(admin, "Choir", 300, [hall(300, 200), hall(300, 100)])
    admin.send(deciding(choir, 1, :accept(200)))
    admin.send(deciding(choir, 2, :accept(100)))
    expect reasons(choir) == ["", ""]
  })
}

test "an invited line gets the same reason, however it spells the receipt" {
  play(() => {
    admin = signed_in("admin")
    choir = reported(admin, "Choir", 1000, [hall(300, 200)])
    admin.send(deciding(choir, 1, :accept(200)))
    admin.send(inviting(choir))
    add(choir, each(hall(300, 200), expense_of("The HALL", "#231", 300, 200)))
    admin.send(sending_more(choir))
    admin.send(deciding(choir, 2, :accept(100)))
    expect reasons(choir) == ["", shared_receipt]
  })
}

test "an unsent line's lower cost is no part of a reason" {
  play(() => {
    admin = signed_in("admin")
    choir = listed_twice(admin)
    admin.send(inviting(choir))
    add(choir, hall(250, 10))
    admin.send(deciding(choir, 2, :accept(50)))
    expect reasons(choir) == ["", "", ""]
    admin.send(deciding(choir, 2, :accept(100)))
    expect reasons(choir) == ["", shared_receipt, ""]
  })
}

test "an undecided line's lower cost is the reason, which outlasts that line's disallowing" {
  play(() => {
    admin = signed_in("admin")
    choir = reported(admin, "Choir", 1000, [hall(300, 200), hall(120, 120)])
    admin.send(deciding(choir, 1, :accept(120)))
    expect reasons(choir) == ["This receipt's cost is given as $120.00.", ""]
    admin.send(deciding(choir, 2, :disallow))
    expect reasons(choir) == ["This receipt's cost is given as $120.00.", ""]

    // There's room for more now, so this is her own choice.
    admin.send(deciding(choir, 1, :accept(120)))
    expect reasons(choir) == ["", ""]
  })
}

test "if the award and the receipt allow the same amount, the award is the reason" {
  play(() => {
    (music, reason) =
      each((Amount(700), "Only $100.00 of the award was left."), (Amount(699.99), shared_receipt))
    admin = signed_in("admin")
    choir = listed_twice(admin, later: [expense_of("Music", "17", music, music)])
    admin.send(deciding(choir, 3, :accept(music)))
    admin.send(deciding(choir, 2, :accept(100)))
    expect reasons(choir) == ["", reason, ""]
  })
}

test "a reason stays as it is until its line is reconsidered" {
  play(() => {
    admin = signed_in("admin")
    choir = nearly_spent(admin)
    admin.send(deciding(choir, 2, :accept(150)))
    amend(admin, choir, 1020)
    expect reasons(choir) == ["", "Only $150.00 of the award was left."]
    admin.send(deciding(choir, 2, :reconsider))
    expect reasons(choir) == ["", ""]
    admin.send(deciding(choir, 2, :accept(170)))
    expect reasons(choir) == ["", "Only $170.00 of the award was left."]

    amend(admin, choir, 1100)
    admin.send(deciding(choir, 2, :reconsider))
    admin.send(deciding(choir, 2, :accept(200)))
    expect reasons(choir) == ["", ""]
  })
}

test "a line that's decided again doesn't count its own amount" {
  play(() => {
    admin = signed_in("admin")
    (choir, room, reason) = if each(true, false) {
      (nearly_spent(admin), Amount(150), "Only $150.00 of the award was left.")
    } else {
      (listed_twice(admin), Amount(100), shared_receipt)
    }

    admin.send(deciding(choir, 2, :accept(40), "For now"))
    admin.send(deciding(choir, 2, :accept(room)))
    expect reasons(choir) == ["", reason]
  })
}

// ## What a reason mustn't give away

test "a line that another report cuts short looks just like one that the reviewer chose to" {
  play(() => {
    admin = signed_in("admin")
    (theirs, decision, room) = each(
      (hall(300, 60), Decision.accept(60), Amount(40)),
      (hall(250, 10), Decision.reconsider, Amount(50)),
      (hall(250, 10), Decision.accept(10), Amount(40)),
    )
    pantry = reported(admin, "Pantry", 1000, [theirs])
    admin.send(deciding(pantry, 1, decision))
    choir = listed_twice(admin)
    expect reviewed_line(admin, choir, 2).room == room
    admin.send(deciding(choir, 2, :accept(room)))

    rent = expense_of("Rooms", "9", 300, 200)
    alone = reported(admin, "Choir", 1000, [rent, rent])
    admin.send(deciding(alone, 1, :accept(200)))
    admin.send(deciding(alone, 2, :accept(room)))
    expect reasons(choir) == ["", ""] and reasons(alone) == ["", ""]
  })
}

test "a reason is given as usual if another report's claim makes no difference to it" {
  play(() => {
    admin = signed_in("admin")
    (cost, decision) = each(
      (Amount(300), Decision.reconsider),
      (Amount(400), Decision.query),
      (Amount(250), Decision.disallow),
    )
    pantry = reported(admin, "Pantry", 1000, [hall(cost, 50)])
    admin.send(deciding(pantry, 1, decision, "Why?"))
    choir = listed_twice(admin)
    admin.send(deciding(choir, 2, :accept(100)))
    expect reasons(choir) == ["", shared_receipt]
  })
}

test "the award is the reason, though another grant has left the receipt with just as little" {
  play(() => {
    admin = signed_in("admin")
    pantry = reported(admin, "Pantry", 1000, [hall(300, 200)])
    admin.send(deciding(pantry, 1, :accept(200)))
    choir = reported(admin, "Choir", 100, [hall(300, 200)])
    admin.send(deciding(choir, 1, :accept(100)))
    expect reasons(choir) == ["Only $100.00 of the award was left."]
  })
}

test "no reason tells that a reviewer has matched two of a report's lines" {
  play(() => {
    admin = signed_in("admin")
    near_match = expense_of("Hall rental", "231", 300, 200)
    choir = reported(admin, "Choir", 1000, [hall(300, 200), near_match])
    rule_on(admin, choir, :same)
    admin.send(deciding(choir, 1, :accept(200)))
    expect reviewed_line(admin, choir, 2).room == 100
    admin.send(deciding(choir, 2, :accept(100)))
    expect reasons(choir) == ["", ""]
  })
}
