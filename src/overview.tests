import test_tabs { css }
import server/scenarios { TestClient, wait }
import ../share/terms { Terms }
import ./account { signed_in }
import ./awards { Award, award, terms_of }
import ./letters
import ./closings { close_grant }
import ./line { expense_of }
import ./main { play }
import ./report { reported, send_lines }
import ./review { deciding }

with scenarios, test_tabs

// Leaves one grant at each stage, in the opposite order to the list's.
fn fill_book(admin: TestClient) {
  spent = reported(admin, "Spent", 100, [expense_of("Hall", "7", 300, 100)])
  admin.send(deciding(spent, 1, :accept(100)))
  close_grant(admin, spent)

  owing = reported(admin, "Owing", 200, [expense_of("Printer", "8", 70, 70)])
  admin.send(deciding(owing, 1, :accept(50.50)))
  close_grant(admin, owing)

  _ = award(admin, "Silent", 400)
  asked = reported(admin, "Asked", 800, [expense_of("Bakery", "9", 20, 20)])
  admin.send(deciding(asked, 1, :query, "Why?"))

  ready = reported(admin, "Ready", 1600, [expense_of("Printer", "8", 70, 10)])
  admin.send(deciding(ready, 1, :accept(10)))

  fresh = [
    expense_of("Hall", "7", 300, 250), expense_of("Bakery shop", "9", 20, 5),
    expense_of("Bus", "1", 3, 3),
  ]
  _ = reported(admin, "Fresh", 3200, fresh)
}

test "the list shows each grant's stage and figures, with the most pressing first" {
  play(() => {
    admin = signed_in("admin")
    fill_book(admin)
    tab = admin.open_tab("/desk")
    expect tab.texts(css(".stats dd")) == ["2 reports", "$6,300.00", "$160.50", "$149.50"]
    expect tab.texts(css("tbody .name")) == ["Fresh", "Ready", "Asked", "Silent", "Owing", "Spent"]
    expect tab.texts(css("tbody .badge")) == [
      "To review",
      "Ready to close",
      "Awaiting an answer",
      "Awaiting the report",
      "Closed, money owed",
      "Closed",
    ]
    expect tab.texts(css(".flag")) == ["2 lines to check", "1 line to check"]
    expect tab.texts(css(".sum"))[9..]
      == ["$400.00", "$0.00", "—", "$200.00", "$50.50", "$149.50", "$100.00", "$100.00", "$0.00"]

    tab.click("Owing")
    tab.click("Mark as returned")
    tab.visit("/desk?search=owing")
    expect tab.texts(css("tbody .badge")) == ["Closed"]
      and tab.texts(css(".stats dd"))[3] == "$0.00"
  })
}

test "shared receipts are listed with their totals, and an overclaimed one comes first" {
  play(() => {
    admin = signed_in("admin")
    tab = admin.open_tab("/desk/receipts")
    expect tab.is_visible("No receipt has been claimed twice.")
    fill_book(admin)
    wait(2s)
    expect tab.texts(css("tbody .name")) == ["Hall", "Printer"]
    expect tab.texts(css(".sum")) == ["$300.00", "$350.00", "$100.00", "$70.00", "$80.00", "$60.50"]
    expect tab.texts(css(".flag")) == ["$50.00 too much"]
    expect tab.texts(css("tbody a"))
      == ["Spent: Project", "Fresh: Project", "Owing: Project", "Ready: Project"]
  })
}

test "a report is overdue from the day after it's due, and can still be sent" {
  play(() => {
    admin = signed_in("admin")
    for (grantee, day) in [("Today", "2027-03-01"), ("Yesterday", "2027-02-28")] {
      report_due = time.Date.parse(day) else panic("that's a date")
      _ = admin.send(Server.awards.add(Terms { ..terms_of(grantee, 100), report_due }))
    }

    tab = admin.open_tab("/desk")
    expect tab.texts(css("tr:has(.flag) .name")) == ["Yesterday"]
    send_lines(Award { id: 2, code: admin.send(Server.letters.letter(2)).code }, [])
    wait(2s)
    expect not tab.is_visible("Overdue") and tab.is_visible("Ready to close")
  })
}
