import time
import zone
import server/scenarios { TestClient, anonymous }
import ../share/expense { Expense }
import ../share/money { Amount }
import ./account { signed_in }
import ./awards { Award, award }
import ./closings { close_grant }
import ./line { expense_of }
import ./main { play }
import ./report { answer_line, report_for, reported }
import ./review { ReviewedLine, account_of, deciding, reviewed_line, seen_line }

with scenarios

pub type Ruling = same | different

fn send_ruling(reviewer: TestClient, seen: Seen<Comparison>, ruling: Ruling) {
  match ruling {
    :same => reviewer.send(Server.matching.link(seen))
    :different => reviewer.send(Server.matching.set_told_apart(seen, true))
  }
}

// Rules on the first lookalike of a report's first line.
pub fn rule_on(reviewer: TestClient, grant: Award, ruling: Ruling) {
  comparison = copy reviewed_line(reviewer, grant).margin.lookalikes[0].comparison
  send_ruling(reviewer, Seen.of(comparison), ruling)
}

// Rules that one report's first line is on the same receipt as a line of another report.
pub fn match_by_hand(reviewer: TestClient, grant: Award, other: Award, other_number: Int = 1) {
  choices = reviewer.send(Server.matching.choices(grant.id, 1, other.id))
  send_ruling(reviewer, Seen.of(choices[other_number - 1].comparison), :same)
}

// Two reports that each claim $60 of what looks like one $100 receipt.
pub fn two_hales(admin: TestClient) -> (Award, Award) {
  (
    reported(admin, "Choir", 500, [expense_of("Hale & Sons", "2041", 100, 60)]),
    reported(admin, "Pantry", 500, [expense_of("Hale Printers", "INV-2041", 100, 60)]),
  )
}

// Those two are matched, and the choir's is accepted. A third, the youth club's, then joins them.
pub fn three_hales(admin: TestClient) -> (Award, Award) {
  (choir, _) = two_hales(admin)
  rule_on(admin, choir, :same)
  admin.send(deciding(choir, 1, :accept(60)))
  youth = reported(admin, "Youth club", 500, [expense_of("Hale's", "2014", 100, 5)])
  rule_on(admin, youth, :same)
  (choir, youth)
}

test "a line with a lookalike isn't accepted until a reviewer has ruled" {
  play(() => {
    admin = signed_in("admin")
    (choir, pantry) = two_hales(admin)
    expect admin.send(deciding(each(choir, pantry), 1, :accept(1))) fails e
      and e.code == "open_match"
    rule_on(admin, pantry, :different)
    for grant in [choir, pantry] { admin.send(deciding(grant, 1, :accept(60))) }
  })
}

test "a receipt from the Co-op isn't paid again to someone who writes Coop" {
  play(() => {
    admin = signed_in("admin")
    choir = reported(admin, "Choir", 500, [expense_of("The Co-op", "57", 100, 100)])
    admin.send(deciding(choir, 1, :accept(100)))
    pantry = reported(admin, "Pantry", 500, [expense_of("Coop", "57", 100, 100)])
    expect admin.send(deciding(pantry, 1, :accept(100))) fails e and e.code == "open_match"
  })
}

test "a receipt that goes by its date isn't paid again when that's written another way" {
  play(() => {
    admin = signed_in("admin")
    choir = reported(admin, "Choir", 500, [expense_of("Hall", "2027-03-04", 100, 100)])
    admin.send(deciding(choir, 1, :accept(100)))
    pantry = reported(admin, "Pantry", 500, [expense_of("Hall", "March 4, 2027", 100, 100)])
    expect admin.send(deciding(pantry, 1, :accept(100))) fails e and e.code == "open_match"
  })
}

// Whether two reports' lines, each a supplier and a number, are held up until there's a ruling.
fn is_questioned(
  first: (Str, Str),
  second: (Str, Str),
  cost: Amount = 300,
  other_cost: Amount? = none,
) -> Bool {
  var is_held_up = false
  play(() => {
    admin = signed_in("admin")
    grants = [(first, cost), (second, other_cost else cost)].map((((supplier, number), sum)) => {
      reported(admin, "Choir", 1000, [expense_of(supplier, number, sum, sum)])
    })

    is_held_up = reviewed_line(admin, grants[0]).margin.has_open_match
    if is_held_up {
      for grant in grants {
        expect admin.send(deciding(grant, 1, :accept(1))) fails e and e.code == "open_match"
      }

      rule_on(admin, grants[1], :different)
    }

    for grant in grants { admin.send(deciding(grant, 1, :accept(1))) }
  })

  is_held_up
}

test "leading zeros count toward a number's three characters" {
  expect is_questioned(("Jane Doe", "INV-0042"), ("Doe Piano Studio", "INV-0042"))
  expect is_questioned(("St Mark's Hall", "0087"), ("Saint Mark's Hall", "0087"))
  expect is_questioned(("Hale", "INV-0042"), ("Hale", "INV-0024"))
  expect is_questioned(("Hale", "1042"), ("Hale", "042"))
  expect is_questioned(("Hale", "0042"), ("Hale", "42"))

  expect not is_questioned(("Hale", "INV-0042"), ("Hale", "INV-0043"))
  expect not is_questioned(("Hale", "INV-42"), ("Bus", "INV-42"))
  expect not is_questioned(("Hale", "0042"), ("Bus", "42"))
}

test "a three-letter name begins like any name that starts with it" {
  expect is_questioned(("CVS", "Mar 9, 2027"), ("CVS Pharmacy", "3/9/2027"))
  expect is_questioned(("UPS", "Mar 9, 2027"), ("The UPS Store", "3/9/2027"))
  expect is_questioned(("Ace", "558213"), ("Ace Hardware", "558123"))

  expect not is_questioned(("Ace Taxi", "558213"), ("Ace Hardware", "558123"))
  expect not is_questioned(("CVS", "Mar 9, 2027"), ("CVS Pharmacy", "3/9/2027"), other_cost: 299)
}

test "dates that name their months raise no question if both the month and the day differ" {
  expect not is_questioned(("Hall", "Jan 5, 2027"), ("Hall", "Jul 6, 2027"))

  expect is_questioned(("Hall", "Jan 5, 2027"), ("Hall", "Oct 5, 2027"))
  expect is_questioned(("Hall", "Jan 5, 2027"), ("Hall", "Jan 6, 2027"))
  expect is_questioned(("Hall", "3/9/2027"), ("Hall", "9/3/2027"))
  expect is_questioned(("Hall", "1/12/2027"), ("Hall", "11/2/2027"))
}

test "a year's weekly rent in two reports is questioned only where the day of the month is the same" {
  first = time.Date.of(2027, 1, 5) else panic("that's a date")
  rent = List.filled_by(52, week => {
    tuesday = first.start_of_day() + 168h * week
    expense_of("St Mark's Hall", zone.format("%b %-d, %Y", tuesday), 35, 35)
  })

  play(() => {
    admin = signed_in("admin")
    _ = reported(admin, "Choir", 1000, rent[..26])
    autumn = reported(admin, "Choir", 1000, rent[26..])
    lines = account_of(admin, autumn).lines
    expect lines.sum(reviewed => reviewed.margin.lookalikes.size) == 17
    expect lines.count(reviewed => not reviewed.margin.has_open_match) == 13
    for reviewed in lines {
      for other in reviewed.margin.lookalikes {
        expect other.claim.expense.receipt_number[3..] == reviewed.line.expense.receipt_number[3..]
      }
    }
  })
}

test "fares of under $10 aren't searched for slips, but have the other near matches" {
  expect not is_questioned(("Metro", "10412"), ("Metro", "10142"), cost: 9.99)
  expect is_questioned(("Metro", "10412"), ("Metro", "10142"), cost: 10)
  expect is_questioned(("Metro", "10412"), ("Metro", "T-10412"), cost: 2.75)
  expect is_questioned(("Metro", "Mar 9, 2027"), ("Metro", "3/9/2027"), cost: 2.75)
}

test "one report's rent for two months raises no question" {
  play(() => {
    admin = signed_in("admin")
    rent = ["Jan 1, 2027", "Feb 1, 2027"].map(day => expense_of("Hall", day, 100, 100))
    choir = reported(admin, "Choir", 500, rent)
    expect reviewed_line(admin, choir).margin.lookalikes.is_empty()
  })
}

test "two months' rent is accepted and closed, though the dates have the same digits" {
  play(() => {
    admin = signed_in("admin")
    rent = ["1/12/2027", "11/2/2027"].map(day => expense_of("Hall", day, 400, 400))
    choir = reported(admin, "Choir", 1000, rent)
    for reviewed in account_of(admin, choir).lines {
      expect reviewed.margin.shared is none and reviewed.margin.lookalikes.is_empty()
    }

    for number in 1..=2 { admin.send(deciding(choir, number, :accept(400))) }
    close_grant(admin, choir)
    expect report_for(choir).closing?.to_return == 200
  })
}

test "the same digits in another report are one receipt, a near match or neither, by their day" {
  // The last two are the choir's lines that it shares a receipt with, and that it's a near match
  // of.
  (number, cost, same, alike): (Str, Amount, List<Int>, List<Int>) = each(
    ("1-12-2027", 400, [1], []),
    ("11/2/2027", 240, [], []),
    ("11/2/2027", 400, [], [1]),
    ("1122027", 400, [], [1]),
    ("2041", 400, [2], []),
  )

  play(() => {
    admin = signed_in("admin")
    _ = reported(
      admin,
      "Choir",
      1000,
      ["1/12/2027", "20-41"].map(one => expense_of("Hall", one, 400, 400)),
    )
    pantry = reported(admin, "Pantry", 1000, [expense_of("Hall", number, cost, cost)])
    ReviewedLine { margin, room, .. } = reviewed_line(admin, pantry)
    expect (margin.shared?.claims else []).map(other => other.number) == same
    expect margin.shared is none or margin.shared?.tally.claimed == 800
    expect margin.lookalikes.map(other => other.claim.number) == alike
    expect room == cost
  })
}

test "linked lines share one cost, with any later line in either wording" {
  play(() => {
    admin = signed_in("admin")
    (choir, pantry) = two_hales(admin)
    rule_on(admin, choir, :same)
    admin.send(deciding(choir, 1, :accept(60)))
    expect admin.send(deciding(pantry, 1, :accept(40.01))) fails e and e.code == "over_cost"
    admin.send(deciding(pantry, 1, :accept(40)))

    (supplier, number) = each(("hale and sons", "2041"), ("HALE PRINTERS", "inv 2041"))
    youth = reported(admin, "Youth club", 500, [expense_of(supplier, number, 100, 5)])
    expect admin.send(deciding(youth, 1, :accept(0.01))) fails e and e.code == "over_cost"
  })
}

test "a third wording joins both of the first two" {
  play(() => {
    admin = signed_in("admin")
    (choir, youth) = three_hales(admin)
    expect reviewed_line(admin, choir).margin.shared?.tally.claimed == 125
    expect reviewed_line(admin, youth).margin.shared?.tally.accepted == 60
  })
}

test "a ruling outlasts a later one, even while no line has one of its wordings" {
  play(() => {
    admin = signed_in("admin")
    (choir, pantry) = two_hales(admin)
    rule_on(admin, choir, :same)

    // One of the two is corrected to another receipt, and the other is linked to a third wording.
    (leaver, stayer) = each((choir, pantry), (pantry, choir))
    wording = copy report_for(leaver).lines[0].expense
    admin.send(deciding(leaver, 1, :query, "Is this the right receipt?"))
    answer_line(leaver, 1, expense_of("Florist", "31", 40, 40), "No, this is")
    youth = reported(admin, "Youth club", 500, [expense_of("Hale's", "2014", 100, 5)])
    rule_on(admin, youth, :same)
    admin.send(deciding(stayer, 1, :accept(60)))

    garden = reported(admin, "Garden", 500, [wording])
    expect admin.send(deciding(garden, 1, :accept(40.01))) fails e and e.code == "over_cost"
    admin.send(deciding(garden, 1, :accept(40)))
  })
}

test "lines aren't linked while more than the cost is accepted between them" {
  play(() => {
    admin = signed_in("admin")
    (choir, pantry) = two_hales(admin)
    rule_on(admin, choir, :different)
    for grant in [choir, pantry] { admin.send(deciding(grant, 1, :accept(60))) }
    expect rule_on(admin, choir, :same) fails e
      and e.message.starts_with("As one receipt for $100.00, it would have $120.00 accepted")
    admin.send(deciding(pantry, 1, :accept(40)))
    rule_on(admin, choir, :same)
    expect reviewed_line(admin, choir).margin.is_linked
  })
}

test "of two reviewers who rule at once, the second is refused" {
  play(() => {
    admin = signed_in("admin")
    (choir, _) = two_hales(admin)
    seen = Seen.of(reviewed_line(admin, choir).margin.lookalikes[0].comparison)
    (first, second) = each((Ruling.same, Ruling.different), (:different, :same))
    send_ruling(admin, seen, first)
    expect send_ruling(admin, seen, second) fails _
    expect reviewed_line(admin, choir).margin.is_linked == (first is :same)
  })
}

test "lines with the same supplier and number can't be told apart" {
  play(() => {
    (admin, hall) = (signed_in("admin"), expense_of("Hall", "7", 100, 60))
    choir = reported(admin, "Choir", 500, [hall, hall])
    (first, second) = (seen_line(choir, 1), seen_line(choir, 2))
    seen = Seen.of(Comparison { first, second, is_told_apart: false })
    expect send_ruling(admin, seen, :different) fails e
      and e.message == "These already count as one receipt."
  })
}

test "text that grows a lot when it's normalized can still be saved and compared" {
  play(() => {
    (admin, odd) = (signed_in("admin"), expense_of("ﷺ".repeat(80), "ﷺ".repeat(40), 100, 60))
    choir = reported(admin, "Choir", 500, [odd, Expense { ..odd, supplier: "ﷺ".repeat(79) }])
    rule_on(admin, choir, :same)
    expect reviewed_line(admin, choir).margin.is_linked
  })
}

test "a disallowed lookalike is no obstacle, until it's reconsidered" {
  play(() => {
    admin = signed_in("admin")
    (choir, pantry) = two_hales(admin)
    admin.send(deciding(pantry, 1, :disallow))
    admin.send(deciding(choir, 1, :accept(60)))
    expect admin.send(deciding(pantry, 1, :accept(60))) fails e and e.code == "open_match"
  })
}

test "each open question comes into the margin in turn, however many there are" {
  play(() => {
    admin = signed_in("admin")
    choir = reported(admin, "Choir", 500, [expense_of("Hale", "2041", 100, 60)])
    _ = reported(
      admin,
      "Pantry",
      500,
      ["A", "B", "C", "D", "E"].map(shop => expense_of("Hale {shop}", "2041", 100, 1)),
    )
    for _ in 0..5 {
      expect reviewed_line(admin, choir).margin.has_open_match
      rule_on(admin, choir, :different)
    }

    admin.send(deciding(choir, 1, :accept(60)))
  })
}

test "every ruling stays in both lines' margins, beside up to three open questions" {
  size = each(2, 5, 7)
  play(() => {
    admin = signed_in("admin")
    expenses = List.filled_by(size, i => expense_of("Hale {i}", "2041", 100, 1))
    choir = reported(admin, "Choir", 500, expenses)
    var rulings = List.filled(size, 0)
    loop {
      margins = account_of(admin, choir).lines.map(line => copy line.margin)
      for i, margin in margins {
        ruled = margin.lookalikes.count(shown => shown.comparison.is_told_apart)
        expect ruled == rulings[i]
        expect margin.lookalikes.size - ruled == min(size - 1 - ruled, 3)
      }

      margin = margins.first_where(one => one.has_open_match) else break
      comparison = margin.lookalikes[0].comparison
      send_ruling(admin, Seen.of(comparison), :different)
      for line in [comparison.first, comparison.second] { rulings[line.number - 1] += 1 }
    }
  })
}
