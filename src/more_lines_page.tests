// Inviting more lines, on the desk's screens and the grantee's.
import test_tabs { css }
import server/scenarios { anonymous, wait }
import ./account { signed_in }
import ./awards { award }
import ./closings { close_grant }
import ./main { play }
import ./more_lines { day, decided_report, drafted_report, inviting, withdrawing }
import ./people { invited }
import ./report { report_for, sending_more }
import ./review { deciding }
import ./review_page { open_account }

with scenarios, test_tabs

// ## The desk

test "a reviewer invites more lines, is told whom to contact, and withdraws the invitation" {
  play(() => {
    admin = signed_in("admin")
    choir = decided_report(admin)
    tab = open_account(admin, choir)
    whom_to_tell = "No mail is sent, so ask Di to open the report: di@example.com"
    tab.click("Invite more lines…")
    expect tab.has_text(css("dialog[open]"), whom_to_tell)
    tab.type("Your message. The grantee will see this.", "  ")
    tab.type("Due", "2027-03-15")
    tab.click("Invite them")
    expect report_for(choir).invitation is none

    tab.type("Your message. The grantee will see this.", "Please list other spending.")
    tab.click("Invite them")
    expect report_for(choir).invitation?.due == day("2027-03-15")
    expect tab.texts(css(".invitation :is(h2, p, small)"))
      == ["More lines are invited, by Mar 15, 2027", "Please list other spending.", whom_to_tell]
    expect tab.has_text(css(".closing"), "More lines have been invited, so it can't be closed")
    expect not tab.is_visible("Close the grant") and not tab.is_visible("Invite more lines…")
    expect admin.open_tab("/desk").texts(css("tbody .badge")) == ["Awaiting more lines"]

    tab.click("Withdraw the invitation")
    tab.click("Withdraw it")
    expect tab.is_visible("Close the grant") and tab.is_visible("Invite more lines…")
  })
}

test "inviting isn't offered on an unsent report or a closed grant, and an auditor only reads" {
  play(() => {
    (admin, (auditor, _)) = (signed_in("admin"), invited("al", :auditor))
    (unsent, choir) = (award(admin, "Pantry", 1000), decided_report(admin))
    expect not open_account(admin, unsent).is_visible("Invite more lines…")
    expect not open_account(auditor, choir).is_visible("Invite more lines…")

    admin.send(inviting(choir))
    tab = open_account(auditor, choir)
    expect tab.has_text(css(".invitation"), "Please list other spending.")
    expect tab.has_text(css(".daybook"), "Invited more lines, due 2027-03-15")
    expect not tab.is_visible("Withdraw the invitation")

    admin.send(withdrawing(choir))
    close_grant(admin, choir)
    expect not open_account(admin, choir).is_visible("Invite more lines…")
  })
}

test "an invitation that's replaced while the reviewer is being asked isn't withdrawn" {
  play(() => {
    admin = signed_in("admin")
    choir = drafted_report(admin)
    tab = open_account(admin, choir)
    tab.click("Withdraw the invitation")
    admin.send(withdrawing(choir))
    sees_the_gap = each(true, false)
    if sees_the_gap { wait(2s) }
    admin.send(inviting(choir))
    wait(2s)

    // A page that has seen the invitation end drops its question.
    expect tab.is_visible("Withdraw it") == not sees_the_gap
    if not sees_the_gap { tab.click("Withdraw it") }
    expect report_for(choir).invitation?.number == 2
  })
}

test "a grant is overdue from the day after its invitation's date, whatever its stage" {
  play(() => {
    admin = signed_in("admin")
    choir = decided_report(admin)
    admin.send(deciding(choir, 2, each(:disallow, :query, :reconsider), "Why?"))
    admin.send(inviting(choir, due: "2027-03-01"))
    days_later = each(0, 1)
    wait(24h * days_later)
    tabs = [admin.open_tab("/desk"), open_account(admin, choir)]
    expect tabs[0].is_visible("More lines by Mar 1, 2027")
    for tab in tabs { expect tab.is_visible("Overdue") == (days_later == 1) }

    anonymous().send(sending_more(choir))
    wait(2s)
    for tab in tabs { expect not tab.is_visible("Overdue") }
  })
}

test "the desk sees the day that a line was sent, the report's first date, and the latest contact" {
  play(() => {
    admin = signed_in("admin")
    choir = drafted_report(admin)
    wait(48h)
    anonymous().send(sending_more(choir))
    admin.send(deciding(choir, 3, :query, "Which pieces?"))
    tab = open_account(admin, choir)
    expect tab.texts(css(".entry:has(.added) .folio")) == ["3"]
    expect tab.texts(css(".added")) == ["Added Mar 3, 2027"]
    expect tab.texts(css(".stats dd"))[1..]
      == ["$1,150.00", "$600.00", "Mar 1, 2027", "By Di", "Latest contact: Eve, 555-0199"]
    expect tab.has_text(css(".closing"), "ask Eve to open the report: 555-0199")
  })
}
