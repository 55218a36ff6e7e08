// The account book at the desk.
import test_tabs { BrowserTab, css }
import server/scenarios { TestClient, becomes_true, wait }
import ./account { signed_in }
import ./awards { Award, award }
import ./line { expense_of }
import ./main { play }
import ./people { invited }
import ./report { answer_line, report_for, reported }
import ./report_page { open_report }
import ./review { deciding }
import ./notes

with scenarios, test_tabs

pub fn open_account(reviewer: TestClient, grant: Award) -> BrowserTab {
  reviewer.open_tab("/desk/grants/{grant.id}")
}

test "a reviewer accepts, part-accepts, disallows and queries, and the grantee sees each" {
  play(() => {
    admin = signed_in("admin")
    expenses = [
      expense_of("Hall", "7", 200, 150),
      expense_of("Printer", "8", 80, 80),
      expense_of("Wine shop", "9", 45, 45),
      expense_of("Pianist", "10", 60, 60),
    ]

    choir = reported(admin, "Choir", 500, expenses)
    (desk, grantee) = (open_account(admin, choir), open_report(choir))
    desk.click("Accept line 1")
    desk.click("Accept part of line 2")
    desk.type("Amount to accept", "70.25")
    desk.click("Accept this amount")
    desk.click("Disallow line 3")
    desk.type("Reason (optional). The grantee will see this.", "We don't fund drinks.")
    desk.click("Disallow the line")
    desk.click("Query line 4")
    desk.type("Your question. The grantee will see this.", "Which rehearsal?")
    desk.click("Put the question")

    expect becomes_true(5s, () => grantee.is_visible("Which rehearsal?"))
    for tab in [desk, grantee] {
      expect tab.texts(css(".stamp")) == ["Accepted", "Accepted in part", "Disallowed", "Queried"]
      expect tab.texts(css(".entry .accepted span")) == ["$150.00", "$70.25", "$0.00"]
      expect tab.texts(css(".stats dd"))[..3] == ["$500.00", "$335.00", "$220.25"]
      expect tab.texts(css(".total span"))[..2] == ["$335.00", "$220.25"]
      expect tab.is_visible("Reason: We don't fund drinks.")
    }

    desk.click("Reconsider line 1")
    expect report_for(choir).accepted == 70.25
  })
}

test "of two reviewers who both see room on a receipt, the second is told why not" {
  play(() => {
    admin = signed_in("admin")
    choir = reported(admin, "Choir", 500, [expense_of("Hall", "7", 100, 60)])
    pantry = reported(admin, "Pantry", 500, [expense_of("Hall", "7", 100, 60)])
    (quick, slow) = (open_account(admin, choir), open_account(invited("bo", :reviewer).0, pantry))
    slow.set_network(:late_request(2s))
    slow.click("Accept line 1")
    quick.click("Accept line 1")
    wait(10s)
    expect slow.has_text(css("body"), "That's more than the receipt has left.")
    expect slow.is_visible("Accept up to $40.00…") and report_for(pantry).accepted == 0
  })
}

test "an auditor reads the account, and is offered nothing to change" {
  play(() => {
    choir = reported(signed_in("admin"), "Choir", 500, [expense_of("Hall", "7", 100, 60)])
    tab = open_account(invited("al", :auditor).0, choir)
    expect tab.is_visible("Hall") and tab.count(css("main button")) == 0
    tab.visit("/desk/grants/1/letter")
    expect not tab.received_text().contains(choir.code)
  })
}

test "a reviewer amends an award" {
  play(() => {
    admin = signed_in("admin")
    tab = open_account(admin, reported(admin, "Choir", 500, []))
    tab.click("Amend")
    tab.type("Award", "650")
    tab.click("Save")
    expect tab.texts(css(".stats dd"))[0] == "$650.00"
      and tab.is_visible("The report lists no expenses.")
  })
}

test "taking back a ruling on two accepted lines brings their grants back to the desk" {
  play(() => {
    admin = signed_in("admin")
    choir = reported(admin, "Choir", 500, [expense_of("Hale & Sons", "2041", 100, 60)])
    pantry = reported(admin, "Pantry", 500, [expense_of("Hale Printers", "2041", 100, 60)])
    (tab, list) = (open_account(admin, choir), admin.open_tab("/desk"))
    tab.click("Different")
    for grant in [choir, pantry] { admin.send(deciding(grant, 1, :accept(60))) }
    wait(2s)
    expect list.texts(css("tbody .badge")) == ["Ready to close", "Ready to close"]

    tab.reload()
    tab.click("Look again")
    wait(2s)
    expect tab.texts(css(".closing p"))
      == ["1 accepted line may have been paid twice. Answer the margin first."]
    expect not tab.is_visible("Close the grant")
    expect list.texts(css("tbody .badge")) == ["To review", "To review"]
    expect list.texts(css(".flag")) == ["1 line to check", "1 line to check"]
  })
}

test "a disputed cost brings a grant back to the desk, and its page says which line and why" {
  play(() => {
    admin = signed_in("admin")
    expenses = [expense_of("Printer", "8", 40, 40), expense_of("Hall", "231", 300, 200)]
    choir = reported(admin, "Choir", 1000, expenses)
    for i, expense in expenses { admin.send(deciding(choir, i + 1, :accept(expense.claimed))) }
    (tab, list) = (open_account(admin, choir), admin.open_tab("/desk?search=choir"))
    tab.click("Close the grant")

    // The lowest cost of all is disallowed, so it isn't the one to name.
    pantry = reported(admin, "Pantry", 1000, [
      expense_of("Hall", "231", 150, 5), expense_of("Hall", "231", 100, 5),
      expense_of("Hall", "231", 20, 5),
    ])
    admin.send(deciding(pantry, 3, :disallow))
    tab.click("Close it")
    wait(2s)
    expect tab.has_text(css("body"), "Line 2's receipt has more accepted against it")
    expect tab.texts(css(".closing p")) == [
      "Line 2 holds this up. Its receipt has $200.00 accepted against it, but Pantry: Project gives the cost as $100.00.",
    ]
    expect tab.attribute(css(".closing a"), "href") == "/desk/grants/{pantry.id}#line-2"
    expect not tab.is_visible("Close the grant") and report_for(choir).closing is none
    expect list.texts(css("tbody .badge")) == ["To review"]
    expect list.texts(css(".flag")) == ["1 line to check"]
  })
}

test "a grant is closed, its balance comes back, and both sides see the same figures" {
  play(() => {
    admin = signed_in("admin")
    choir = reported(admin, "Choir", 500, [
      expense_of("Hall", "7", 200, 150.25), expense_of("Bar", "8", 9, 9),
    ])
    admin.send(deciding(choir, 2, :query, "Why?"))
    (desk, grantee) = (open_account(admin, choir), open_report(choir))
    expect desk.texts(css(".closing p"))
      == ["1 line is still to review.", "1 line is waiting for the grantee's answer."]
    expect not desk.is_visible("Close the grant")

    admin.send(deciding(choir, 1, :accept(150.25)))
    wait(2s)
    expect desk.texts(css(".closing p")) == ["1 line is waiting for the grantee's answer."]
    admin.send(deciding(choir, 2, :disallow))
    wait(2s)
    expect desk.texts(css(".total .accepted span")) == ["$150.25", "$349.75", "$500.00"]
    desk.click("Close the grant")
    expect desk.has_text(
      css("dialog"),
      "$150.25 accepted and $349.75 to be returned make up the award of $500.00.",
    )
    desk.click("Close it")
    wait(2s)
    expect desk.texts(css(".entry button")) == ["Match…", "Match…"] and not desk.is_visible("Amend")
    expect grantee.is_visible("This grant is closed. Please return $349.75 to the foundation.")
    for tab in [desk, grantee] {
      expect tab.texts(css(".total .particulars")) == ["Total", "To be returned", "Award"]
      expect tab.texts(css(".total .accepted span")) == ["$150.25", "$349.75", "$500.00"]
    }

    desk.click("Mark as returned")
    expect becomes_true(
      5s,
      () => grantee.is_visible("This grant is closed, and you owe nothing. Thank you."),
    )
  })
}

test "a grant that's closed without a report can be reopened, and its grantee carries on" {
  play(() => {
    admin = signed_in("admin")
    choir = award(admin, "Choir", 500)
    (desk, grantee) = (open_account(admin, choir), open_report(choir))
    desk.click("Close without a report")
    desk.click("Close it")
    expect becomes_true(5s, () => not grantee.is_visible("Add an expense"))
    expect not open_account(invited("bo", :reviewer).0, choir).is_visible("Reopen")
    desk.click("Reopen")
    desk.click("Reopen it")
    expect becomes_true(5s, () => grantee.is_visible("Add an expense"))
  })
}

test "on a phone, a margin note comes before its line's buttons, and nothing is cut off" {
  play(() => {
    (admin, hall) = (signed_in("admin"), expense_of("Hall", "7", 100, 60))
    _ = reported(admin, "Pantry", 500, [hall])
    tab = open_account(admin, reported(admin, "Choir", 500, [hall]))
    tab.resize(390, 800)
    note = tab.bounding_box(css(".shared"))
    expect note.height > 0.0 and note.y < tab.bounding_box("Accept line 1").y
    expect not tab.overflows_horizontally(css("main"))
  })
}

test "the lines that raise no question are accepted together, and the rest are left" {
  play(() => {
    admin = signed_in("admin")
    _ = reported(admin, "Pantry", 500, [
      expense_of("Hall", "7", 100, 10), expense_of("Bakery Two", "7", 100, 10),
    ])
    suppliers = ["Printer", "Hall", "Bakery", "Florist", "Pianist", "Coach"]
    choir = reported(
      admin,
      "Choir",
      500,
      suppliers.map(supplier => expense_of(supplier, "7", 100, 20.25)),
    )
    admin.send(Server.notes.add(choir.id, 4, "Ask about this"))
    admin.send(deciding(choir, 5, :query, "Why?"))
    answer_line(choir, 5, expense_of("Pianist", "7", 100, 20), "Because")

    tab = open_account(admin, choir)
    expect tab.is_visible("Lines 1 and 6 have nothing in the margin, and come to $40.50.")
    tab.click("Accept these 2")
    tab.click("Accept them")
    expect tab.texts(css(".stamp"))
      == ["Accepted", "To review", "To review", "To review", "Answered", "Accepted"]
  })
}

test "lines that come to more than the award aren't offered together" {
  play(() => {
    admin = signed_in("admin")
    choir = reported(admin, "Choir", 99.99, [
      expense_of("Hall", "7", 50, 50), expense_of("Bar", "8", 50, 50),
    ])
    expect not open_account(admin, choir).is_visible("Accept these 2")
  })
}

test "closing is refused if the figures change while the reviewer is being asked" {
  play(() => {
    admin = signed_in("admin")
    choir = reported(admin, "Choir", 500, [expense_of("Hall", "7", 100, 60)])
    admin.send(deciding(choir, 1, :accept(60)))
    tab = open_account(admin, choir)
    tab.click("Close the grant")
    admin.send(deciding(choir, 1, :accept(10)))
    wait(2s)
    tab.click("Close it")
    expect tab.has_text(css("body"), "changed since") and report_for(choir).closing is none
  })
}
