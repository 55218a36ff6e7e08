// Ruling on a near match in the margin, and matching by hand two lines that it hasn't guessed.
import calls { Seen }
import test_tabs { BrowserTab, css }
import server/scenarios { TestClient, anonymous, wait }
import ./account { signed_in }
import ./awards { Award, award }
import ./closings { close_grant }
import ./line { expense_of }
import ./main { play }
import ./people { invited }
import ./report { answer_line, report_for, reported }
import ./review { deciding, reviewed_line }
import ./review_page { open_account }
import ./matching

with scenarios, test_tabs

test "a reviewer rules on a near match in the margin, and can change their mind" {
  play(() => {
    admin = signed_in("admin")
    choir = reported(admin, "Choir", 500, [expense_of("Hale & Sons", "2041", 100, 60)])
    _ = reported(admin, "Pantry", 500, [expense_of("Hale Printers", "2014", 100, 30)])
    tab = open_account(admin, choir)
    expect tab.texts(css(".verdict"))
      == ["The same receipt? The cost is equal, and the number is one slip away."]
    expect tab.is_visible("Hale Printers, receipt 2014") and not tab.is_visible("Accept line 1")

    tab.click("Different")
    expect tab.is_visible("Accept line 1") and tab.count(css(".verdict")) == 0
    tab.click("Look again")
    tab.click("Same receipt")
    expect tab.texts(css(".verdict")) == ["$90.00 claimed altogether, of a receipt for $100.00."]
  })
}

// ## By hand

// One report gives a receipt's number, and another its date.
pub fn costco_twice(admin: TestClient) -> (Award, Award) {
  (
    reported(admin, "Choir", 1000, [expense_of("Costco", "558213", 87.12, 87.12)]),
    reported(admin, "Pantry", 1000, [expense_of("Costco", "3/14/2027", 87.12, 87.12)]),
  )
}

// Opens the dialog at a report's first line, and picks the first that each search finds.
fn choose(tab: BrowserTab, report: Str, line: Str) {
  tab.click("Match line 1")
  for (field, words) in [("The other report", report), ("Its line", line)] {
    tab.type(field, words)
    tab.press_in(field, "enter")
  }
}

test "a reviewer matches a receipt's date with its number, and they then share its cost" {
  play(() => {
    admin = signed_in("admin")
    (choir, pantry) = costco_twice(admin)
    admin.send(deciding(choir, 1, :accept(50)))
    tab = open_account(admin, pantry)
    expect tab.count(css(".margin .note")) == 0
    choose(tab, "choir", "558")
    expect tab.texts(css(".chosen dd")) == ["Choir", "Costco", "558213", "$87.12"]
    tab.click("Rule them one receipt")

    expect tab.count(css("dialog[open]")) == 0
    expect tab.is_visible("Matched line 1 with line 1 of grant no. 1")
    for shown in [tab, open_account(admin, choir)] {
      expect shown.has_text(css(".verdict"), "$174.24 claimed altogether, of a receipt for $87.12.")
    }

    expect admin.send(deciding(pantry, 1, :accept(37.13))) fails e and e.code == "over_cost"
    admin.send(deciding(pantry, 1, :accept(37.12)))
    youth = reported(admin, "Youth club", 1000, [expense_of("Costco", "3/14/2027", 87.12, 87.12)])
    expect open_account(admin, youth).is_visible("No room is left.")
  })
}

test "two lines that are accepted in full aren't matched until one is put back" {
  play(() => {
    admin = signed_in("admin")
    (choir, pantry) = costco_twice(admin)
    for grant in [choir, pantry] { admin.send(deciding(grant, 1, :accept(87.12))) }
    tab = open_account(admin, pantry)
    choose(tab, "choir", "558")
    tab.click("Rule them one receipt")
    expect tab.has_text(
      css("dialog[open]"),
      "As one receipt for $87.12, it would have $174.24 accepted against it.",
    )

    tab.click("Cancel")
    tab.click("Reconsider line 1")
    choose(tab, "choir", "558")
    tab.click("Rule them one receipt")
    expect tab.is_visible("No room is left.")
  })
}

pub type Fate = waiting | queried | accepted | disallowed | withdrawn | closed

pub fn bring_to(admin: TestClient, grant: Award, fate: Fate) {
  match fate {
    :waiting => return
    :queried | :withdrawn => admin.send(deciding(grant, 1, :query, "Why?"))
    :accepted | :closed => admin.send(deciding(grant, 1, :accept(40)))
    :disallowed => admin.send(deciding(grant, 1, :disallow))
  }

  if fate is :withdrawn { answer_line(grant, 1, none, "Sorry") }
  if fate is :closed { close_grant(admin, grant) }
}

test "any sent line can be matched with any other, and neither grantee can tell" {
  set_time_limit(5m)
  (own_fate, other_fate) = (each(Fate.all), each(Fate.all))
  play(() => {
    admin = signed_in("admin")
    (choir, pantry) = costco_twice(admin)
    bring_to(admin, pantry, own_fate)
    bring_to(admin, choir, other_fate)
    reports = [choir, pantry].map(report_for)

    tab = open_account(admin, pantry)
    choose(tab, "choir", "costco")
    tab.click("Rule them one receipt")
    expect tab.texts(css(".shared a")) == ["Choir: Project"]
    expect [choir, pantry].map(report_for) == reports
  })
}

test "a reviewer is offered every sent report and every other line, and no draft" {
  play(() => {
    admin = signed_in("admin")
    rent = ["7", "8", "9"].map(number => expense_of("Hall", number, 100, 60))
    choir = reported(admin, "Choir", 1000, rent)
    _ = reported(admin, "Pantry", 1000, rent[..1])
    garden = award(admin, "Garden", 1000)
    anonymous().send(Server.report.add_line(garden.code, rent[0]))

    tab = open_account(admin, choir)
    tab.click("Match line 2")
    tab.click("The other report")
    expect tab.texts(css("[role=option]")) == ["No. 2, Pantry: Project", "No. 1, Choir: Project"]
    tab.click("No. 1, Choir: Project")
    tab.click("Its line")
    expect tab.texts(css("[role=option]"))
      == ["Line 1: Hall, receipt 7, for $100.00", "Line 3: Hall, receipt 9, for $100.00"]
    tab.click("Line 3: Hall, receipt 9, for $100.00")
    expect tab.texts(css(".chosen dd")) == ["Choir", "Hall", "9", "$100.00"]

    tab.type(each("The other report", "Its line"), "zz")
    expect not tab.is_visible("Rule them one receipt")
  })
}

test "a match is refused if either line changes once it's chosen" {
  play(() => {
    admin = signed_in("admin")
    (choir, pantry) = costco_twice(admin)
    changing = each(choir, pantry)
    admin.send(deciding(changing, 1, :query, "Is this right?"))
    tab = open_account(admin, pantry)
    choose(tab, "choir", "costco")

    // The page may hear of the change before the press, or only afterwards.
    if each(true, false) {
      answer_line(changing, 1, expense_of("Florist", "31", 40, 40), "No")
      wait(2s)
      tab.click("Rule them one receipt")
    } else {
      tab.set_network(:late_request(2s))
      tab.click("Rule them one receipt")
      answer_line(changing, 1, expense_of("Florist", "31", 40, 40), "No")
    }

    wait(10s)
    expect tab.has_text(css("dialog[open]"), "changed")
    expect reviewed_line(admin, pantry).margin.shared is none
  })
}

test "an auditor is offered no way to match, and is refused if they try" {
  play(() => {
    (admin, (auditor, _)) = (signed_in("admin"), invited("al", :auditor))
    (choir, pantry) = costco_twice(admin)
    bring_to(admin, pantry, each(:waiting, :closed))
    expect open_account(auditor, pantry).count(css(".entry button")) == 0

    choosing = Server.matching.choices(pantry.id, 1, choir.id)
    seen = Seen.of(admin.send(choosing)[0].comparison)
    expect auditor.send(choosing) fails e and e.kind is :forbidden
    expect auditor.send(Server.matching.link(seen)) fails e and e.kind is :forbidden
  })
}
