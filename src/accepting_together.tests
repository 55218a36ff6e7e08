// Accepting together the lines that have nothing in the margin, while the margin may be changing.
import test_tabs { BrowserTab, css }
import server/scenarios { TestClient, wait }
import ../share/expense { Expense }
import ./account { signed_in }
import ./awards { Award }
import ./line { expense_of }
import ./main { play }
import ./report { reported }
import ./review_page { open_account }
import ./notes

with scenarios, test_tabs

fn five_expenses() -> List<Expense> {
  ["Hall", "Printer", "Florist", "Pianist", "Coach"].map(name => expense_of(name, "7", 10, 10))
}

// Presses the button, and leaves the reviewer being asked.
fn ask_to_accept(admin: TestClient, grant: Award) -> BrowserTab {
  tab = open_account(admin, grant)
  tab.click("Accept these 5")
  tab
}

test "a line that gets a note or a second claim while she's asked is left, and she's told" {
  play(() => {
    admin = signed_in("admin")
    choir = reported(admin, "Choir", 1000, five_expenses())
    tab = ask_to_accept(admin, choir)
    if each(true, false) {
      admin.send(Server.notes.add(choir.id, 3, "Don't accept this."))
    } else {
      _ = reported(admin, "Pantry", 1000, five_expenses()[2..3])
    }

    has_shown_it = each(true, false)
    if has_shown_it { wait(6s) }
    expect tab.count(css("#line-3 .note")) == if has_shown_it { 1 } else { 0 }
    tab.click("Accept them")
    expect tab.texts(css(".stamp")) == ["Accepted", "Accepted", "To review", "Accepted", "Accepted"]

    wait(1m)
    expect tab.is_visible(
      "Line 3 was left, since it has changed or now has something in its margin."
    )
    tab.click("Accept line 3")
    expect tab.texts(css(".stamp")) == List.filled(5, "Accepted")
  })
}
