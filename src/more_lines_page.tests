// Inviting more lines, on the desk's screens and the grantee's.
import test_tabs { css }
import server/scenarios { anonymous, wait }
import ./account { signed_in }
import ./awards { award }
import ./closings { close_grant }
import ./main { play }
import ./more_lines { bus, day, decided_report, drafted_report, inviting, withdrawing }
import ./people { invited }
import ./report { add, report_for, reported, sending_more }
import ./report_page { add_expense, open_report, press_send, type_expense }
import ./review { deciding }
import ./review_page { open_account }

with scenarios, test_tabs

// ## The desk

test "a reviewer invites more lines, is told whom to contact, and withdraws the invitation" {
  play(() => {
    admin = signed_in("admin")
    choir = decided_report(admin)
    tab = open_account(admin, choir)
    whom_to_tell = "No mail is sent, so ask Di to open the report: di@example.com"
    tab.click("Invite more lines…")
    expect tab.has_text(css("dialog[open]"), whom_to_tell)
    tab.type("Your message. The grantee will see this.", "  ")
    tab.type("Due", "2027-03-15")
    tab.click("Invite them")
    expect report_for(choir).invitation is none

    tab.type("Your message. The grantee will see this.", "Please list other spending.")
    tab.click("Invite them")
    expect report_for(choir).invitation?.due == day("2027-03-15")
    expect tab.texts(css(".invitation :is(h2, p, small)"))
      == ["More lines are invited, by Mar 15, 2027", "Please list other spending.", whom_to_tell]
    expect tab.has_text(css(".closing"), "More lines have been invited, so it can't be closed")
    expect not tab.is_visible("Close the grant") and not tab.is_visible("Invite more lines…")
    expect admin.open_tab("/desk").texts(css("tbody .badge")) == ["Awaiting more lines"]

    tab.click("Withdraw the invitation")
    tab.click("Withdraw it")
    expect tab.is_visible("Close the grant") and tab.is_visible("Invite more lines…")
  })
}

test "inviting isn't offered on an unsent report or a closed grant, and an auditor only reads" {
  play(() => {
    (admin, (auditor, _)) = (signed_in("admin"), invited("al", :auditor))
    (unsent, choir) = (award(admin, "Pantry", 1000), decided_report(admin))
    expect not open_account(admin, unsent).is_visible("Invite more lines…")
    expect not open_account(auditor, choir).is_visible("Invite more lines…")

    admin.send(inviting(choir))
    tab = open_account(auditor, choir)
    expect tab.has_text(css(".invitation"), "Please list other spending.")
    expect tab.has_text(css(".daybook"), "Invited more lines, due Mar 15, 2027")
    expect not tab.is_visible("Withdraw the invitation")

    admin.send(withdrawing(choir))
    close_grant(admin, choir)
    expect not open_account(admin, choir).is_visible("Invite more lines…")
  })
}

test "an invitation that's replaced while the reviewer is being asked isn't withdrawn" {
  play(() => {
    admin = signed_in("admin")
    choir = drafted_report(admin)
    tab = open_account(admin, choir)
    tab.click("Withdraw the invitation")
    admin.send(withdrawing(choir))
    sees_the_gap = each(true, false)
    if sees_the_gap { wait(2s) }
    admin.send(inviting(choir))
    wait(2s)

    // A page that has seen the invitation end drops its question.
    expect tab.is_visible("Withdraw it") == not sees_the_gap
    if not sees_the_gap { tab.click("Withdraw it") }
    expect report_for(choir).invitation?.number == 2
  })
}

test "a grant is overdue from the day after its invitation's date, whatever its stage" {
  play(() => {
    admin = signed_in("admin")
    choir = decided_report(admin)
    admin.send(deciding(choir, 2, each(:disallow, :query, :reconsider), "Why?"))
    admin.send(inviting(choir, due: "2027-03-01"))
    days_later = each(0, 1)
    wait(24h * days_later)
    tabs = [admin.open_tab("/desk"), open_account(admin, choir)]
    expect tabs[0].is_visible("More lines by Mar 1, 2027")
    for tab in tabs { expect tab.is_visible("Overdue") == (days_later == 1) }

    anonymous().send(sending_more(choir))
    wait(2s)
    for tab in tabs { expect not tab.is_visible("Overdue") }
  })
}

test "the desk sees the day that a line was sent, the report's first date, and the latest contact" {
  play(() => {
    admin = signed_in("admin")
    choir = drafted_report(admin)
    wait(48h)
    anonymous().send(sending_more(choir))
    admin.send(deciding(choir, 3, :query, "Which pieces?"))
    tab = open_account(admin, choir)
    expect tab.texts(css(".entry:has(.added) .folio")) == ["3"]
    expect tab.texts(css(".added")) == ["Added Mar 3, 2027"]
    expect tab.texts(css(".stats dd"))[1..]
      == ["$1,150.00", "$600.00", "Mar 1, 2027", "By Di", "Latest contact: Eve, 555-0199"]
    expect tab.has_text(css(".closing"), "ask Eve to open the report: 555-0199")
  })
}

// ## The grantee

const advice = "If you've left something out, ask the foundation to invite more lines."

test "an invited grantee adds, changes and removes new lines, totalled apart, and sends them" {
  play(() => {
    admin = signed_in("admin")
    choir = decided_report(admin)
    wait(24h)
    tab = open_report(choir)
    expect tab.is_visible(advice) and not tab.is_visible("Add an expense")

    admin.send(inviting(choir))
    wait(2s)
    expect tab.texts(css(".invitation :is(h2, .written)"))
      == ["The foundation invites more lines, by Mar 15, 2027", "Please list other spending."]
    expect not tab.is_visible(advice) and tab.count(css(".entry button")) == 0
    add_expense(tab, "Music", "17", "250", "250")
    add_expense(tab, "Bus", "5", "200", "20")
    add_expense(tab, "Florist", "8", "30", "30")
    tab.click("Change line 4")
    tab.type(css("dialog .fields > :last-child input"), "200")
    tab.click("Save")
    tab.click("Remove line 5")
    tab.click("Remove it")
    expect tab.texts(css(".stamp")) == ["Accepted", "Disallowed", "Not sent", "Not sent"]
    expect tab.texts(css(".total .claimed span")) == ["$900.00", "$450.00"]
    expect tab.texts(css(".stats dd"))[1] == "$900.00"

    press_send(tab, button: "Send the new lines")
    expect tab.has_text(css("dialog"), "This adds 2 expenses, for $450.00.")
    tab.click("Send it")
    expect tab.texts(css(".stamp")) == ["Accepted", "Disallowed", "To review", "To review"]
    expect tab.texts(css(".entry:has(.added) .folio")) == ["3", "4"]
    expect tab.texts(css(".added")) == ["Added Mar 2, 2027", "Added Mar 2, 2027"]
    expect tab.texts(css(".stats dd")) == ["$1,000.00", "$1,350.00", "$600.00", "Mar 1, 2027"]
    expect tab.is_visible(advice) and not tab.is_visible("Add an expense")
  })
}

test "“nothing to add” can be sent, but not while an expense is typed and not added" {
  play(() => {
    admin = signed_in("admin")
    choir = reported(admin, "Choir", 1000, [])
    admin.send(inviting(choir))
    tab = open_report(choir)
    type_expense(tab, "Bus", "5", "200", "200")
    press_send(tab, button: "Send “nothing to add”")
    expect tab.has_text(css("main"), "There's an expense above that you haven't added.")
    tab.click("Clear")
    tab.click("Send “nothing to add”")
    tab.click("Send it")
    expect report_for(choir).invitation is none and tab.is_visible("No expenses were listed.")
  })
}

test "a query can be answered under an invitation, and doesn't stop the sending" {
  play(() => {
    admin = signed_in("admin")
    choir = drafted_report(admin)
    tab = open_report(choir)
    admin.send(deciding(choir, 2, :query, "Was it for the concert?"))
    wait(2s)
    expect tab.texts(css(".alert")) == ["The foundation has 1 question for you, marked below."]
    if each(true, false) {
      tab.click("Answer about line 2")
      tab.type("Your answer", "No.")
      tab.click("Withdraw this line")
      tab.click("Send the answer")
      expect tab.texts(css(".stamp")) == ["Accepted", "Withdrawn", "Not sent"]
    }

    press_send(tab, button: "Send the new lines")
    tab.click("Send it")
    expect report_for(choir).lines[2].status is :waiting
  })
}

test "nothing is sent if a line is added, or the invitation replaced, while the sender is asked" {
  play(() => {
    admin = signed_in("admin")
    choir = drafted_report(admin)
    tab = open_report(choir)
    press_send(tab, button: "Send the new lines")
    if each(true, false) {
      add(choir, bus())
    } else {
      admin.send(withdrawing(choir))
      admin.send(inviting(choir))
    }

    wait(2s)
    tab.click("Send it")
    expect tab.has_text(css("body"), "changed") and report_for(choir).lines[2].status is :draft
  })
}

test "a withdrawn invitation's lines are marked, shut and outside the totals, even once closed" {
  play(() => {
    admin = signed_in("admin")
    choir = drafted_report(admin)
    tab = open_report(choir)
    admin.send(withdrawing(choir))
    if each(true, false) { close_grant(admin, choir) }
    wait(2s)
    expect tab.texts(css(".stamp")) == ["Accepted", "Disallowed", "Not sent"]
    expect tab.texts(css(".total .claimed span")) == ["$900.00"]
    expect tab.texts(css(".stats dd"))[1] == "$900.00"
    expect tab.count(css("main button")) == 0 and tab.is_visible(advice)
    expect not tab.screen().contains("Please list other spending.")
  })
}
