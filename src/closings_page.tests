// Closing a grant, on the desk's screens and the grantee's.
import test_tabs { css }
import server/scenarios { becomes_true, wait }
import ./account { signed_in }
import ./awards { award }
import ./line { expense_of }
import ./main { play }
import ./people { invited }
import ./report { report_for, reported }
import ./report_page { open_report }
import ./review { deciding }
import ./review_page { open_account }

with scenarios, test_tabs

test "a grant is closed, its balance comes back, and both sides see the same figures" {
  play(() => {
    admin = signed_in("admin")
    choir = reported(admin, "Choir", 500, [
      expense_of("Hall", "7", 200, 150.25), expense_of("Bar", "8", 9, 9),
    ])
    admin.send(deciding(choir, 2, :query, "Why?"))
    (desk, grantee) = (open_account(admin, choir), open_report(choir))
    expect desk.texts(css(".closing p"))
      == ["1 line is still to review.", "1 line is waiting for the grantee's answer."]
    expect not desk.is_visible("Close the grant")

    admin.send(deciding(choir, 1, :accept(150.25)))
    wait(2s)
    expect desk.texts(css(".closing p")) == ["1 line is waiting for the grantee's answer."]
    admin.send(deciding(choir, 2, :disallow))
    wait(2s)
    expect desk.texts(css(".total .accepted span")) == ["$150.25", "$349.75", "$500.00"]
    desk.click("Close the grant")
    expect desk.has_text(
      css("dialog"),
      "$150.25 accepted and $349.75 to be returned make up the award of $500.00.",
    )
    desk.click("Close it")
    wait(2s)
    expect desk.texts(css(".entry button")) == ["Match…", "Match…"] and not desk.is_visible("Amend")
    expect grantee.is_visible("This grant is closed. Please return $349.75 to the foundation.")
    for tab in [desk, grantee] {
      expect tab.texts(css(".total .particulars")) == ["Total", "To be returned", "Award"]
      expect tab.texts(css(".total .accepted span")) == ["$150.25", "$349.75", "$500.00"]
    }

    desk.click("Mark as returned")
    expect becomes_true(
      5s,
      () => grantee.is_visible("This grant is closed, and you owe nothing. Thank you."),
    )
  })
}

test "a grant that's closed without a report can be reopened, and its grantee carries on" {
  play(() => {
    admin = signed_in("admin")
    choir = award(admin, "Choir", 500)
    (desk, grantee) = (open_account(admin, choir), open_report(choir))
    desk.click("Close without a report")
    desk.click("Close it")
    expect becomes_true(5s, () => not grantee.is_visible("Add an expense"))
    expect not open_account(invited("bo", :reviewer).0, choir).is_visible("Reopen")
    desk.click("Reopen")
    desk.click("Reopen it")
    expect becomes_true(5s, () => grantee.is_visible("Add an expense"))
  })
}

test "closing is refused if the figures change while the reviewer is being asked" {
  play(() => {
    admin = signed_in("admin")
    choir = reported(admin, "Choir", 500, [expense_of("Hall", "7", 100, 60)])
    admin.send(deciding(choir, 1, :accept(60)))
    tab = open_account(admin, choir)
    tab.click("Close the grant")
    admin.send(deciding(choir, 1, :accept(10)))
    wait(2s)
    tab.click("Close it")
    expect tab.has_text(css("body"), "changed since") and report_for(choir).closing is none
  })
}

test "taking back a ruling on two accepted lines brings their grants back to the desk" {
  play(() => {
    admin = signed_in("admin")
    choir = reported(admin, "Choir", 500, [expense_of("Hale & Sons", "2041", 100, 60)])
    pantry = reported(admin, "Pantry", 500, [expense_of("Hale Printers", "2041", 100, 60)])
    (tab, list) = (open_account(admin, choir), admin.open_tab("/desk"))
    tab.click("Different")
    for grant in [choir, pantry] { admin.send(deciding(grant, 1, :accept(60))) }
    wait(2s)
    expect list.texts(css("tbody .badge")) == ["Ready to close", "Ready to close"]

    tab.reload()
    tab.click("Look again")
    wait(2s)
    expect tab.texts(css(".closing p"))
      == ["1 accepted line may have been paid twice. Answer the margin first."]
    expect not tab.is_visible("Close the grant")
    expect list.texts(css("tbody .badge")) == ["To review", "To review"]
    expect list.texts(css(".flag")) == ["1 line to check", "1 line to check"]
  })
}

test "a disputed cost brings a grant back to the desk, and its page says which line and why" {
  play(() => {
    admin = signed_in("admin")
    expenses = [expense_of("Printer", "8", 40, 40), expense_of("Hall", "231", 300, 200)]
    choir = reported(admin, "Choir", 1000, expenses)
    for i, expense in expenses { admin.send(deciding(choir, i + 1, :accept(expense.claimed))) }
    (tab, list) = (open_account(admin, choir), admin.open_tab("/desk?search=choir"))
    tab.click("Close the grant")

    // The lowest cost of all is disallowed, so it isn't the one to name.
    pantry = reported(admin, "Pantry", 1000, [
      expense_of("Hall", "231", 150, 5), expense_of("Hall", "231", 100, 5),
      expense_of("Hall", "231", 20, 5),
    ])
    admin.send(deciding(pantry, 3, :disallow))
    tab.click("Close it")
    wait(2s)
    expect tab.has_text(css("body"), "Line 2's receipt has more accepted against it")
    expect tab.texts(css(".closing p")) == [
      "Line 2 holds this up. Its receipt has $200.00 accepted against it, but Pantry: Project gives the cost as $100.00.",
    ]
    expect tab.attribute(css(".closing a"), "href") == "/desk/grants/{pantry.id}#line-2"
    expect not tab.is_visible("Close the grant") and report_for(choir).closing is none
    expect list.texts(css("tbody .badge")) == ["To review"]
    expect list.texts(css(".flag")) == ["1 line to check"]
  })
}
