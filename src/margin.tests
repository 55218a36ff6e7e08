import calls { Seen }
import test_tabs { css }
import server/scenarios { wait }
import ./account { signed_in }
import ./line { expense_of }
import ./main { play }
import ./matching { rule_on, send_ruling }
import ./report { answer_line, report_for, reported }
import ./review { account_of, deciding, reviewed_line }
import ./review_page { open_account }

with scenarios, test_tabs

test "the margin shows who else claims a receipt, and how much is claimed altogether" {
  play(() => {
    admin = signed_in("admin")
    expenses = [expense_of("Hall", "7", 200, 100), expense_of("Printer", "7", 30, 30)]
    choir = reported(admin, "Choir", 500, expenses)
    pantry = reported(admin, "Pantry", 500, [expense_of("The Hall", "#7", 200, 130)])
    youth = reported(admin, "Youth club", 500, [expense_of("HALL", "7", 240, 30)])
    tab = open_account(admin, choir)
    expect tab.has_text(css(".verdict"), "That's $60.00 too much.")

    admin.send(deciding(pantry, 1, :accept(120)))
    wait(2s)
    expect tab.texts(css(".verdict")) == [
      "$260.00 claimed altogether, of a receipt for $200.00. Even after what's been turned down, that's $50.00 too much.",
    ]
    expect tab.texts(css(".shared a")) == ["Pantry: Project", "Youth club: Project"]
    expect tab.texts(css(".shared .detail")) == [
      "$120.00 accepted so far. The reports give different costs, and the lowest counts.",
      "Written as receipt #7",
      "$130.00 of $200.00, $120.00 accepted",
      "$30.00 of $240.00, to review",
    ]

    // The bar is $250 long: $120 accepted and $130 undecided, with its mark at $200.
    for (part, width) in [(".taken", "48%"), (".asked", "52%"), (".limit", "80%")] {
      expect tab.attribute(css(part), "style")?.contains(width) == true
    }

    expect not tab.is_visible("Accept line 1") and tab.is_visible("Accept up to $80.00…")
    tab.click("Accept part of line 1")
    tab.click("Accept this amount")
    tab.click("Youth club: Project")
    expect tab.address() == "/desk/grants/{youth.id}#line-1"
    expect tab.is_visible("No room is left.")
  })
}

test "two numbers with the same digits can be seen to differ, and a correction parts them" {
  play(() => {
    admin = signed_in("admin")
    rent = ["20-41", "204-1"].map(number => expense_of("Hall", number, 50, 50))
    choir = reported(admin, "Choir", 500, rent)
    admin.send(deciding(choir, 1, :accept(50)))
    expect open_account(admin, choir).has_text(css("#line-2 .shared"), "Written as receipt 20-41")

    admin.send(deciding(choir, 2, :query, "Please give its date."))
    answer_line(choir, 2, expense_of("Hall", "Nov 2, 2027", 50, 50), "Done")
    admin.send(deciding(choir, 2, :accept(50)))
  })
}

test "the margin goes on giving a disallowed line's lower cost, even if it can't list that line" {
  play(() => {
    admin = signed_in("admin")
    choir = reported(admin, "Choir", 1000, [expense_of("Hall", "231", 300, 200)])
    admin.send(deciding(choir, 1, :accept(200)))
    others = each(0, 6)
    _ = reported(admin, "Garden", 1000, List.filled(others, expense_of("Hall", "231", 300, 1)))
    pantry = reported(admin, "Pantry", 1000, [expense_of("Hall", "231", 100, 100)])
    tab = open_account(admin, choir)
    expect tab.count(css(".shared .detail b")) == 0

    admin.send(deciding(pantry, 1, :disallow))
    wait(2s)
    expect tab.has_text(css(".verdict"), "of a receipt for $300.00.")
    tab.click("Close the grant")
    tab.click("Close it")
    expect report_for(choir).closing?.to_return == 800
    expect tab.texts(css(".shared .detail b")) == ["A disallowed line gave a lower cost, $100.00."]

    youth = reported(admin, "Youth club", 1000, [expense_of("Hall", "231", 50, 50)])
    admin.send(deciding(youth, 1, :disallow))
    wait(2s)
    expect tab.texts(css(".shared .detail b"))
      == ["Disallowed lines gave lower costs, $50.00 and $100.00."]
  })
}

test "a margin that's too short for every claim still counts them all, and names other reports first" {
  play(() => {
    (admin, hall) = (signed_in("admin"), expense_of("Hall", "7", 100, 1))
    choir = reported(admin, "Choir", 500, List.filled(8, hall))
    _ = reported(admin, "Pantry", 500, [hall])
    tab = open_account(admin, choir)
    expect tab.texts(css("#line-1 .verdict"))
      == ["$9.00 claimed altogether, of a receipt for $100.00."]
    links = tab.texts(css("#line-1 .shared a"))
    expect links[..2] == ["Pantry: Project", "Line 2 of this report"]
      and links[6..] == ["And 2 more"]
  })
}

test "each open near match comes into the margin in turn, however many there are" {
  play(() => {
    admin = signed_in("admin")
    choir = reported(admin, "Choir", 500, [expense_of("Hale", "2041", 100, 60)])
    _ = reported(
      admin,
      "Pantry",
      500,
      ["A", "B", "C", "D", "E"].map(shop => expense_of("Hale {shop}", "2041", 100, 1)),
    )
    for _ in 0..5 {
      expect reviewed_line(admin, choir).margin.has_open_near_match
      rule_on(admin, choir, :different)
    }

    admin.send(deciding(choir, 1, :accept(60)))
  })
}

test "every ruling stays in both lines' margins, beside up to three open near matches" {
  size = each(2, 5, 7)
  play(() => {
    admin = signed_in("admin")
    expenses = List.filled_by(size, i => expense_of("Hale {i}", "2041", 100, 1))
    choir = reported(admin, "Choir", 500, expenses)
    var rulings = List.filled(size, 0)
    loop {
      margins = account_of(admin, choir).lines.map(line => copy line.margin)
      for i, margin in margins {
        ruled = margin.near_matches.count(shown => shown.comparison.is_told_apart)
        expect ruled == rulings[i]
        expect margin.near_matches.size - ruled == min(size - 1 - ruled, 3)
      }

      margin = margins.first_where(one => one.has_open_near_match) else break
      comparison = margin.near_matches[0].comparison
      send_ruling(admin, Seen.of(comparison), :different)
      for line in [comparison.first, comparison.second] { rulings[line.number - 1] += 1 }
    }
  })
}
