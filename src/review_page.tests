// The account book at the desk.
import test_tabs { BrowserTab, css }
import server/scenarios { TestClient, becomes_true, wait }
import ./account { signed_in }
import ./awards { Award }
import ./line { expense_of }
import ./main { play }
import ./people { invited }
import ./report { report_for, reported }
import ./report_page { open_report }
import ./samples

with scenarios, test_tabs

pub fn open_account(reviewer: TestClient, grant: Award) -> BrowserTab {
  reviewer.open_tab("/desk/grants/{grant.id}")
}

test "a reviewer accepts, part-accepts, disallows and queries, and the grantee sees each" {
  play(() => {
    admin = signed_in("admin")
    expenses = [
      expense_of("Hall", "7", 200, 150),
      expense_of("Printer", "8", 80, 80),
      expense_of("Wine shop", "9", 45, 45),
      expense_of("Pianist", "10", 60, 60),
    ]

    choir = reported(admin, "Choir", 500, expenses)
    (desk, grantee) = (open_account(admin, choir), open_report(choir))
    desk.click("Accept line 1")
    desk.click("Accept part of line 2")
    desk.type("Amount to accept", "70.25")
    desk.click("Accept this amount")
    desk.click("Disallow line 3")
    desk.type("Reason (optional). The grantee will see this.", "We don't fund drinks.")
    desk.click("Disallow the line")
    desk.click("Query line 4")
    desk.type("Your question. The grantee will see this.", "Which rehearsal?")
    desk.click("Put the question")

    expect becomes_true(5s, () => grantee.is_visible("Which rehearsal?"))
    for tab in [desk, grantee] {
      expect tab.texts(css(".stamp")) == ["Accepted", "Accepted in part", "Disallowed", "Queried"]
      expect tab.texts(css(".entry .accepted span")) == ["$150.00", "$70.25", "$0.00"]
      expect tab.texts(css(".stats dd"))[..3] == ["$500.00", "$335.00", "$220.25"]
      expect tab.texts(css(".total span"))[..2] == ["$335.00", "$220.25"]
      expect tab.is_visible("Reason: We don't fund drinks.")
    }

    desk.click("Reconsider line 1")
    expect report_for(choir).accepted == 70.25
  })
}

test "of two reviewers who both see room on a receipt, the second is told why not" {
  play(() => {
    admin = signed_in("admin")
    choir = reported(admin, "Choir", 500, [expense_of("Hall", "7", 100, 60)])
    pantry = reported(admin, "Pantry", 500, [expense_of("Hall", "7", 100, 60)])
    (quick, slow) = (open_account(admin, choir), open_account(invited("bo", :reviewer).0, pantry))
    slow.set_network(:late_request(2s))
    slow.click("Accept line 1")
    quick.click("Accept line 1")
    wait(10s)
    expect slow.has_text(css("body"), "That's more than the receipt has left.")
    expect slow.is_visible("Accept up to $40.00…") and report_for(pantry).accepted == 0
  })
}

test "an auditor reads the account, and is offered nothing to change" {
  play(() => {
    choir = reported(signed_in("admin"), "Choir", 500, [expense_of("Hall", "7", 100, 60)])
    tab = open_account(invited("al", :auditor).0, choir)
    expect tab.is_visible("Hall") and tab.count(css("main button")) == 0
    tab.visit("/desk/grants/1/letter")
    expect not tab.received_text().contains(choir.code)
  })
}

// ## Layout

test "on a phone, a margin note comes before its line's buttons, and nothing is cut off" {
  play(() => {
    (admin, hall) = (signed_in("admin"), expense_of("Hall", "7", 100, 60))
    _ = reported(admin, "Pantry", 500, [hall])
    tab = open_account(admin, reported(admin, "Choir", 500, [hall]))
    tab.resize(390, 800)
    note = tab.bounding_box(css(".shared"))
    expect note.height > 0.0 and note.y < tab.bounding_box("Accept line 1").y
    expect not tab.overflows_horizontally(css("main"))
  })
}

test "“Match…” stays beside “Note…”, even on a line whose buttons fill their row" {
  play(() => {
    admin = signed_in("admin")
    admin.send(Server.samples.load())
    tab = admin.open_tab("/desk/grants/2")
    for width in [320, 390, 720, 900, 1100, 1200, 1280, 1440] {
      tab.resize(width, 800)
      for number in 1..=6 {
        note = tab.bounding_box("Add a note to line {number}")
        matching = tab.bounding_box("Match line {number}")
        expect (width, number, matching.y) == (width, number, note.y) and matching.x > note.x
      }
    }
  })
}
