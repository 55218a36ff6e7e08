import calls { Edit }
import test_tabs { css }
import server/scenarios { wait }
import ../share/terms { Terms }
import ./account { signed_in }
import ./awards { award, terms_of }
import ./closings { close_grant }
import ./line { expense_of }
import ./main { play }
import ./matching { rule_on }
import ./more_lines { day }
import ./people { invited }
import ./report { answer_line, reported }
import ./report_page { open_report }
import ./review { deciding }
import ./review_page { open_account }

with scenarios, test_tabs

test "notes show in the margin and the daybook, and never reach the grantee" {
  play(() => {
    admin = signed_in("admin")
    choir = reported(admin, "Choir", 500, [
      expense_of("Hall", "7", 100, 60), expense_of("Bar", "8", 9, 9),
    ])
    (desk, grantee) = (open_account(admin, choir), open_report(choir))
    desk.click("Add a note to line 2")
    desk.type("A note for the margin. Only staff will see this.", "Second time this year")
    desk.click("Write it in the margin")
    desk.type("A note on this grant", "Ring the treasurer")
    desk.click("Add the note")

    expect desk.texts(css("#line-2 .written")) == ["Second time this year"]
    expect desk.count(css("#line-1 .written")) == 0
    expect desk.texts(css(".daybook .written"))
      == ["Ring the treasurer", "Line 2: Second time this year"]
    wait(5s)
    grantee.reload()
    expect not grantee.received_text().contains(each("Second time", "treasurer"))
  })
}

test "the daybook says who did what" {
  play(() => {
    (admin, (bo, _)) = (signed_in("admin"), invited("bo", :reviewer))
    _ = reported(admin, "Pantry", 500, [expense_of("Hall rental", "7", 100, 10)])
    choir = reported(admin, "Choir", 500, [expense_of("Hall", "7", 100, 60)])
    rule_on(bo, choir, :same)
    bo.send(deciding(choir, 1, :query, "Which evening?"))
    answer_line(choir, 1, expense_of("Hall", "7", 100, 50), "The 4th")
    bo.send(deciding(choir, 1, :accept(45)))
    close_grant(admin, choir)

    tab = open_account(admin, choir)
    expect tab.count(css(".daybook li")) == 6
    tab.click("Show all 7 entries")
    expect tab.texts(css(".daybook li p")).reversed() == [
      "Entered an award of $500.00",
      "Sent the report",
      "Matched line 1 with line 1 of grant no. 1",
      "Queried line 1",
      "Answered about line 1",
      "Accepted $45.00 on line 1",
      "Closed the grant, with $455.00 to be returned",
    ]

    expect tab.texts(css(".daybook small")).reversed().map(byline => Text(byline.cut(',').0))
      == ["Admin", "The grantee", "bo", "bo", "The grantee", "bo", "Admin"]
  })
}

test "the daybook writes an amended award's due dates as the rest of the page does" {
  play(() => {
    (due, written) = each(
      ("2027-03-15", "Mar 15, 2027"),
      ("2027-09-01", "Sep 1, 2027"),
      ("9999-12-31", "Dec 31, 9999"),
      ("0027-01-01", "Jan 1, 27"),
    )
    admin = signed_in("admin")
    (choir, first) = (award(admin, "Choir", 500), terms_of("Choir", 500))
    change = Edit.of(first, Terms { ..first, award: 600, report_due: day(due) })
    _ = admin.send(Server.awards.amend(choir.id, change))

    tab = open_account(admin, choir)
    expect tab.texts(css(".stats dd")).has(written)
    expect tab.texts(css(".daybook li p"))[0]
      == "Amended the award, from $500.00 to Choir for “Project”, due Apr 30, 2027, to $600.00 to Choir for “Project”, due {written}"
  })
}

test "a note needs a grant and a line that exist" {
  play(() => {
    admin = signed_in("admin")
    choir = reported(admin, "Choir", 500, [])
    expect admin.send(Server.notes.add(choir.id, 1, "Hm")) fails e and e.kind is :not_found
    expect admin.send(Server.notes.add(choir.id + 1, none, "Hm")) fails e and e.kind is :not_found
  })
}
