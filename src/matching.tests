import server/scenarios { TestClient }
import ../share/expense { Expense }
import ./account { signed_in }
import ./awards { Award }
import ./line { expense_of }
import ./main { play }
import ./report { answer_line, report_for, reported }
import ./review { deciding, reviewed_line, seen_line }

with scenarios

pub type Ruling = same | different

pub fn send_ruling(reviewer: TestClient, seen: Seen<Comparison>, ruling: Ruling) {
  match ruling {
    :same => reviewer.send(Server.matching.link(seen))
    :different => reviewer.send(Server.matching.set_told_apart(seen, true))
  }
}

// Rules on the first near match of a report's first line.
pub fn rule_on(reviewer: TestClient, grant: Award, ruling: Ruling) {
  comparison = copy reviewed_line(reviewer, grant).margin.near_matches[0].comparison
  send_ruling(reviewer, Seen.of(comparison), ruling)
}

// Rules that one report's first line is on the same receipt as a line of another report.
pub fn match_by_hand(reviewer: TestClient, grant: Award, other: Award, other_number: Int = 1) {
  choices = reviewer.send(Server.matching.choices(grant.id, 1, other.id))
  send_ruling(reviewer, Seen.of(choices[other_number - 1].comparison), :same)
}

// Two reports that each claim $60 of what looks like one $100 receipt.
pub fn two_hales(admin: TestClient) -> (Award, Award) {
  (
    reported(admin, "Choir", 500, [expense_of("Hale & Sons", "2041", 100, 60)]),
    reported(admin, "Pantry", 500, [expense_of("Hale Printers", "INV-2041", 100, 60)]),
  )
}

// Those two are matched, and the choir's is accepted. A third, the youth club's, then joins them.
pub fn three_hales(admin: TestClient) -> (Award, Award) {
  (choir, _) = two_hales(admin)
  rule_on(admin, choir, :same)
  admin.send(deciding(choir, 1, :accept(60)))
  youth = reported(admin, "Youth club", 500, [expense_of("Hale's", "2014", 100, 5)])
  rule_on(admin, youth, :same)
  (choir, youth)
}

test "matched lines share one cost, with any later line in either wording" {
  play(() => {
    admin = signed_in("admin")
    (choir, pantry) = two_hales(admin)
    rule_on(admin, choir, :same)
    admin.send(deciding(choir, 1, :accept(60)))
    expect admin.send(deciding(pantry, 1, :accept(40.01))) fails e and e.code == "over_cost"
    admin.send(deciding(pantry, 1, :accept(40)))

    (supplier, number) = each(("hale and sons", "2041"), ("HALE PRINTERS", "inv 2041"))
    youth = reported(admin, "Youth club", 500, [expense_of(supplier, number, 100, 5)])
    expect admin.send(deciding(youth, 1, :accept(0.01))) fails e and e.code == "over_cost"
  })
}

test "a third wording joins both of the first two" {
  play(() => {
    admin = signed_in("admin")
    (choir, youth) = three_hales(admin)
    expect reviewed_line(admin, choir).margin.shared?.tally.claimed == 125
    expect reviewed_line(admin, youth).margin.shared?.tally.accepted == 60
  })
}

test "a ruling outlasts a later one, even while no line has one of its wordings" {
  play(() => {
    admin = signed_in("admin")
    (choir, pantry) = two_hales(admin)
    rule_on(admin, choir, :same)

    // One of the two is corrected to another receipt, and the other is matched with a third
    // wording.
    (leaver, stayer) = each((choir, pantry), (pantry, choir))
    wording = copy report_for(leaver).lines[0].expense
    admin.send(deciding(leaver, 1, :query, "Is this the right receipt?"))
    answer_line(leaver, 1, expense_of("Florist", "31", 40, 40), "No, this is")
    youth = reported(admin, "Youth club", 500, [expense_of("Hale's", "2014", 100, 5)])
    rule_on(admin, youth, :same)
    admin.send(deciding(stayer, 1, :accept(60)))

    garden = reported(admin, "Garden", 500, [wording])
    expect admin.send(deciding(garden, 1, :accept(40.01))) fails e and e.code == "over_cost"
    admin.send(deciding(garden, 1, :accept(40)))
  })
}

test "lines aren't matched while more than the cost is accepted between them" {
  play(() => {
    admin = signed_in("admin")
    (choir, pantry) = two_hales(admin)
    rule_on(admin, choir, :different)
    for grant in [choir, pantry] { admin.send(deciding(grant, 1, :accept(60))) }
    expect rule_on(admin, choir, :same) fails e
      and e.message.starts_with("As one receipt for $100.00, it would have $120.00 accepted")
    admin.send(deciding(pantry, 1, :accept(40)))
    rule_on(admin, choir, :same)
    expect reviewed_line(admin, choir).margin.wordings == 2
  })
}

test "of two reviewers who rule at once, the second is refused" {
  play(() => {
    admin = signed_in("admin")
    (choir, _) = two_hales(admin)
    seen = Seen.of(reviewed_line(admin, choir).margin.near_matches[0].comparison)
    (first, second) = each((Ruling.same, Ruling.different), (:different, :same))
    send_ruling(admin, seen, first)
    expect send_ruling(admin, seen, second) fails _
    expect reviewed_line(admin, choir).margin.wordings == if first is :same { 2 } else { 1 }
  })
}

test "lines with the same supplier and number can't be told apart" {
  play(() => {
    (admin, hall) = (signed_in("admin"), expense_of("Hall", "7", 100, 60))
    choir = reported(admin, "Choir", 500, [hall, hall])
    (first, second) = (seen_line(choir, 1), seen_line(choir, 2))
    seen = Seen.of(Comparison { first, second, is_told_apart: false })
    expect send_ruling(admin, seen, :different) fails e
      and e.message == "These already count as one receipt."
  })
}

test "text that grows a lot when it's normalized can still be saved and compared" {
  play(() => {
    (admin, odd) = (signed_in("admin"), expense_of("ﷺ".repeat(80), "ﷺ".repeat(40), 100, 60))
    choir = reported(admin, "Choir", 500, [odd, Expense { ..odd, supplier: "ﷺ".repeat(79) }])
    rule_on(admin, choir, :same)
    expect reviewed_line(admin, choir).margin.wordings == 2
  })
}
