// The example in README.md, press by press.
import test_tabs { BrowserTab, css, open_tab }
import server/scenarios { wait }
import ./account { signed_in }
import ./main { play }
import ./report_page { add_expense, press_send }

with scenarios, test_tabs

// Returns the code on its letter.
fn enter_award(desk: BrowserTab, grantee: Str, purpose: Str, amount: Str) -> Text {
  desk.click("New award")
  desk.type("Grantee", grantee)
  desk.type("What it's for", purpose)
  desk.type("Award", amount)
  desk.type("Report due", "2027-04-30")
  desk.click("Enter the award")
  code = copy desk.texts(css(".code"))[0]
  desk.click("Grants")
  code
}

fn enter_code(tab: BrowserTab, code: Str) {
  tab.type("The code on your award letter", code)
  tab.click("Open my report")
}

fn send_and_leave(tab: BrowserTab) {
  press_send(tab)
  tab.click("Send it")
  tab.click("Leave this report")
}

fn close_with(desk: BrowserTab, figures: Str) {
  desk.click("Close the grant")
  expect desk.has_text(css("dialog"), figures)
  desk.click("Close it")
  desk.click("Grants")
}

test "two grants share a receipt and are closed, with the figures that README.md gives" {
  play(() => {
    desk = signed_in("admin").open_tab("/desk")
    choir = enter_award(desk, "Riverside Choir", "Spring concert", "1000")
    pantry = enter_award(desk, "Eastside Pantry", "Harvest supper", "500")

    grantee = open_tab("/")
    enter_code(grantee, choir)
    add_expense(grantee, "St Mark's Hall", "231", "300", "200")
    add_expense(grantee, "Hale Printers", "2041", "450", "450")
    send_and_leave(grantee)
    enter_code(grantee, pantry)
    add_expense(grantee, "St. Marks Hall", "#231", "300", "200")
    send_and_leave(grantee)

    wait(2s)
    desk.click("Riverside Choir")
    expect desk.texts(css(".verdict"))
      == ["$400.00 claimed altogether, of a receipt for $300.00. That's $100.00 too much."]
    for number in 1..=2 { desk.click("Accept line {number}") }
    close_with(desk, "$650.00 accepted and $350.00 to be returned make up the award of $1,000.00.")

    desk.click("Eastside Pantry")
    desk.click(css("button", text: "Accept up to $100.00…"))
    desk.click("Accept this amount")
    close_with(desk, "$100.00 accepted and $400.00 to be returned make up the award of $500.00.")
    expect desk.texts(css(".stats dd"))[1..] == ["$1,500.00", "$750.00", "$750.00"]

    enter_code(grantee, pantry)
    expect grantee.is_visible("This grant is closed. Please return $400.00 to the foundation.")
    expect not grantee.screen().contains("Choir")
  })
}
