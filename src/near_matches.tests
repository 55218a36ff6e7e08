// Which lines the server holds up as near matches. likeness.tests tries each kind on many pairs.
import test_tabs { css }
import time
import zone
import server/scenarios
import ../share/money { Amount }
import ./account { signed_in }
import ./closings { close_grant }
import ./line { expense_of }
import ./main { play }
import ./matching { rule_on, two_hales }
import ./report { report_for, reported }
import ./review { ReviewedLine, account_of, deciding, reviewed_line }
import ./review_page { open_account }

with scenarios

test "a line with a near match isn't accepted until a reviewer has ruled" {
  play(() => {
    admin = signed_in("admin")
    (choir, pantry) = two_hales(admin)
    expect admin.send(deciding(each(choir, pantry), 1, :accept(1))) fails e
      and e.code == "open_match"
    rule_on(admin, pantry, :different)
    for grant in [choir, pantry] { admin.send(deciding(grant, 1, :accept(60))) }
  })
}

test "a disallowed near match is no obstacle, until it's reconsidered" {
  play(() => {
    admin = signed_in("admin")
    (choir, pantry) = two_hales(admin)
    admin.send(deciding(pantry, 1, :disallow))
    admin.send(deciding(choir, 1, :accept(60)))
    expect admin.send(deciding(pantry, 1, :accept(60))) fails e and e.code == "open_match"
  })
}

test "a receipt from the Co-op isn't paid again to someone who writes Coop" {
  play(() => {
    admin = signed_in("admin")
    choir = reported(admin, "Choir", 500, [expense_of("The Co-op", "57", 100, 100)])
    admin.send(deciding(choir, 1, :accept(100)))
    pantry = reported(admin, "Pantry", 500, [expense_of("Coop", "57", 100, 100)])
    expect admin.send(deciding(pantry, 1, :accept(100))) fails e and e.code == "open_match"
  })
}

test "a receipt that goes by its date isn't paid again when that's written another way" {
  play(() => {
    admin = signed_in("admin")
    choir = reported(admin, "Choir", 500, [expense_of("Hall", "2027-03-04", 100, 100)])
    admin.send(deciding(choir, 1, :accept(100)))
    pantry = reported(admin, "Pantry", 500, [expense_of("Hall", "March 4, 2027", 100, 100)])
    expect admin.send(deciding(pantry, 1, :accept(100))) fails e and e.code == "open_match"
  })
}

// Whether two reports' lines, each a supplier and a number, are held up until there's a ruling.
fn is_near_match(
  first: (Str, Str),
  second: (Str, Str),
  cost: Amount = 300,
  other_cost: Amount? = none,
) -> Bool {
  var is_held_up = false
  play(() => {
    admin = signed_in("admin")
    grants = [(first, cost), (second, other_cost else cost)].map((((supplier, number), sum)) => {
      reported(admin, "Choir", 1000, [expense_of(supplier, number, sum, sum)])
    })

    is_held_up = reviewed_line(admin, grants[0]).margin.has_open_near_match
    if is_held_up {
      for grant in grants {
        expect admin.send(deciding(grant, 1, :accept(1))) fails e and e.code == "open_match"
      }

      rule_on(admin, grants[1], :different)
    }

    for grant in grants { admin.send(deciding(grant, 1, :accept(1))) }
  })

  is_held_up
}

test "leading zeros count toward a number's three characters" {
  expect is_near_match(("Jane Doe", "INV-0042"), ("Doe Piano Studio", "INV-0042"))
  expect is_near_match(("St Mark's Hall", "0087"), ("Saint Mark's Hall", "0087"))
  expect is_near_match(("Hale", "INV-0042"), ("Hale", "INV-0024"))
  expect is_near_match(("Hale", "1042"), ("Hale", "042"))
  expect is_near_match(("Hale", "0042"), ("Hale", "42"))

  expect not is_near_match(("Hale", "INV-0042"), ("Hale", "INV-0043"))
  expect not is_near_match(("Hale", "INV-42"), ("Bus", "INV-42"))
  expect not is_near_match(("Hale", "0042"), ("Bus", "42"))
}

test "a three-letter name begins like any name that starts with it" {
  expect is_near_match(("CVS", "Mar 9, 2027"), ("CVS Pharmacy", "3/9/2027"))
  expect is_near_match(("UPS", "Mar 9, 2027"), ("The UPS Store", "3/9/2027"))
  expect is_near_match(("Ace", "558213"), ("Ace Hardware", "558123"))

  expect not is_near_match(("Ace Taxi", "558213"), ("Ace Hardware", "558123"))
  expect not is_near_match(("CVS", "Mar 9, 2027"), ("CVS Pharmacy", "3/9/2027"), other_cost: 299)
}

test "dates that name their months aren't a near match if both the month and the day differ" {
  expect not is_near_match(("Hall", "Jan 5, 2027"), ("Hall", "Jul 6, 2027"))

  expect is_near_match(("Hall", "Jan 5, 2027"), ("Hall", "Oct 5, 2027"))
  expect is_near_match(("Hall", "Jan 5, 2027"), ("Hall", "Jan 6, 2027"))
  expect is_near_match(("Hall", "3/9/2027"), ("Hall", "9/3/2027"))
  expect is_near_match(("Hall", "1/12/2027"), ("Hall", "11/2/2027"))
}

test "a year's weekly rent in two reports is a near match only on the same day of the month" {
  first = time.Date.of(2027, 1, 5) else panic("that's a date")
  rent = List.filled_by(52, week => {
    tuesday = first.start_of_day() + 168h * week
    expense_of("St Mark's Hall", zone.format("%b %-d, %Y", tuesday), 35, 35)
  })

  play(() => {
    admin = signed_in("admin")
    _ = reported(admin, "Choir", 1000, rent[..26])
    autumn = reported(admin, "Choir", 1000, rent[26..])
    lines = account_of(admin, autumn).lines
    expect lines.sum(reviewed => reviewed.margin.near_matches.size) == 17
    expect lines.count(reviewed => not reviewed.margin.has_open_near_match) == 13
    for reviewed in lines {
      for other in reviewed.margin.near_matches {
        expect other.claim.expense.receipt_number[3..] == reviewed.line.expense.receipt_number[3..]
      }
    }
  })
}

test "fares of under $10 aren't searched for slips, but have the other near matches" {
  expect not is_near_match(("Metro", "10412"), ("Metro", "10142"), cost: 9.99)
  expect is_near_match(("Metro", "10412"), ("Metro", "10142"), cost: 10)
  expect is_near_match(("Metro", "10412"), ("Metro", "T-10412"), cost: 2.75)
  expect is_near_match(("Metro", "Mar 9, 2027"), ("Metro", "3/9/2027"), cost: 2.75)
}

test "one report's rent for two months isn't a near match" {
  play(() => {
    admin = signed_in("admin")
    rent = ["Jan 1, 2027", "Feb 1, 2027"].map(day => expense_of("Hall", day, 100, 100))
    choir = reported(admin, "Choir", 500, rent)
    expect reviewed_line(admin, choir).margin.near_matches.is_empty()
  })
}

test "two months' rent is accepted and closed, though the dates have the same digits" {
  play(() => {
    admin = signed_in("admin")
    rent = ["1/12/2027", "11/2/2027"].map(day => expense_of("Hall", day, 400, 400))
    choir = reported(admin, "Choir", 1000, rent)
    for reviewed in account_of(admin, choir).lines {
      expect reviewed.margin.shared is none and reviewed.margin.near_matches.is_empty()
    }

    for number in 1..=2 { admin.send(deciding(choir, number, :accept(400))) }
    close_grant(admin, choir)
    expect report_for(choir).closing?.to_return == 200
  })
}

test "the same digits in another report are one receipt, a near match or neither, by their day" {
  // The last two are the choir's lines that it shares a receipt with, and that it's a near match
  // of.
  (number, cost, same, alike): (Str, Amount, List<Int>, List<Int>) = each(
    ("1-12-2027", 400, [1], []),
    ("11/2/2027", 240, [], []),
    ("11/2/2027", 400, [], [1]),
    ("1122027", 400, [], [1]),
    ("2041", 400, [2], []),
  )

  play(() => {
    admin = signed_in("admin")
    _ = reported(
      admin,
      "Choir",
      1000,
      ["1/12/2027", "20-41"].map(one => expense_of("Hall", one, 400, 400)),
    )
    pantry = reported(admin, "Pantry", 1000, [expense_of("Hall", number, cost, cost)])
    ReviewedLine { margin, room, .. } = reviewed_line(admin, pantry)
    expect (margin.shared?.claims else []).map(other => other.number) == same
    expect margin.shared is none or margin.shared?.tally.claimed == 800
    expect margin.near_matches.map(other => other.claim.number) == alike
    expect room == cost
  })
}

// ## What the margin says

const nearly_the_same = "The same receipt? The supplier and number are nearly the same."
const under_another_name = "The same receipt? The number and cost are equal, under another name."
const the_same_date = "The same receipt? The cost is equal, and the date is the same."
const one_slip_away = "The same receipt? The cost is equal, and the number is one slip away."

// What's said beside the first of two lines, each a supplier and a number. The first costs $300.
fn verdicts(
  first: (Str, Str),
  second: (Str, Str),
  other_cost: Amount = 300,
  sent_together: Bool = false,
) -> List<Text> {
  own = expense_of(first.0, first.1, 300, 300)
  other = expense_of(second.0, second.1, other_cost, other_cost)
  var said = List<Text>()
  play(() => {
    admin = signed_in("admin")
    choir = reported(admin, "Choir", 1000, if sent_together { [own, other] } else { [own] })
    if not sent_together { _ = reported(admin, "Pantry", 1000, [other]) }
    said = open_account(admin, choir).texts(css("#line-1 .verdict"))
  })

  said
}

test "the margin says how lines with short names are alike" with test_tabs {
  expect verdicts(("Ace", "558213"), ("Ace Hardware", "558213"), other_cost: 120)
    == [nearly_the_same]
  expect verdicts(("Ace Taxi", "558213"), ("Ace Hardware", "558213")) == [under_another_name]
  expect verdicts(("Ace Taxi", "558213"), ("Ace Hardware", "558213"), other_cost: 120) == []
  expect verdicts(("BP", "558213"), ("BP", "558123")) == [one_slip_away]
  expect verdicts(("BP", "558213"), ("BP Express", "558123")) == []
}

test "the margin finds a slip with leading zeros or without, unless sent together" with test_tabs {
  expect verdicts(("Hale", "0042"), ("Hale", "024")) == [one_slip_away]
  expect verdicts(("Hale", "002041"), ("Hale", "2014")) == [one_slip_away]
  expect verdicts(("Hale", "42"), ("Hale", "24")) == []
  expect verdicts(("Hale", "0042"), ("Hale", "024"), sent_together: true) == []
}

test "the margin finds a date that has no year, even in one report" with test_tabs {
  expect verdicts(("Hall", "Mar 9"), ("Hall", "3/9/2027"), sent_together: each(false, true))
    == [the_same_date]
  expect verdicts(("Hall", "Mar 9, 2026"), ("Hall", "3/9/2027")) == []
}
