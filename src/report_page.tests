// The grantee's screens.
import calls { Seen }
import test_tabs { BrowserTab, css, open_tab }
import server/scenarios { TestClient, anonymous, wait }
import ./account { signed_in }
import ./awards { Award, award }
import ./closings { close_grant }
import ./letters
import ./line { expense_of }
import ./main { play }
import ./more_lines { inviting, withdrawing }
import ./report { report_for, reported, send_lines }
import ./review { deciding }

with scenarios, test_tabs

pub fn open_report(grant: Award) -> BrowserTab {
  tab = open_tab("/", browser: "grantee-{grant.id}")
  tab.type("The code on your award letter", grant.code)
  tab.click("Open my report")
  tab
}

pub fn type_expense(tab: BrowserTab, supplier: Str, number: Str, cost: Str, part: Str) {
  tab.type("Supplier", supplier)
  tab.type("Receipt number", number)
  tab.type("Full cost", cost)
  tab.type("Part this grant paid", part)
}

pub fn add_expense(tab: BrowserTab, supplier: Str, number: Str, cost: Str, part: Str) {
  type_expense(tab, supplier, number, cost, part)
  tab.click("Add to the report")
}

pub fn press_send(tab: BrowserTab, button: Str = "Send the report") {
  tab.type("Your name", "Di")
  tab.type("Email or phone", "555-0100")
  tab.click(button)
}

test "a grantee lists, changes and removes expenses, and sends the report" {
  play(() => {
    tab = open_report(award(signed_in("admin"), "Choir", 1500))
    add_expense(tab, "Hall", "7", "1,200", "900.50")
    add_expense(tab, "Florist", "8", "30", "30")
    add_expense(tab, "Printer", "9", "80.10", "80.10")
    expect tab.texts(css(".stats dd")) == ["$1,500.00", "$1,010.60", "$489.40", "Apr 30, 2027"]

    tab.click("Remove line 2")
    tab.click("Remove it")
    tab.click("Change line 3")
    tab.type(css("dialog .fields > :last-child input"), "40")
    tab.click("Save")
    expect tab.texts(css(".entry h3")) == ["Hall", "Printer"]
    expect tab.texts(css(".entry .cost span")) == ["$1,200.00", "$80.10"]
    expect tab.texts(css(".claimed span")) == ["$900.50", "$40.00", "$940.50"]

    press_send(tab)
    expect tab.has_text(css("dialog"), "2 expenses, for $940.50. That leaves $559.50 of the award")
    tab.click("Send it")
    expect tab.texts(css(".stamp")) == ["To review", "To review"]
    expect not tab.is_visible("Add an expense") and not tab.is_visible("Change line 1")
  })
}

test "a wrong code is explained, and a right one lasts until the grantee leaves" {
  play(() => {
    choir = award(signed_in("admin"), "Choir", 500)
    expect open_report(Award { id: 0, code: "7KQM" })
      .is_visible("That code doesn't open a report. Check it against your latest letter.")

    tab = open_report(choir)
    tab.reload()
    expect tab.is_visible("Choir") and tab.address() == "/"
    tab.click("Leave this report")
    tab.reload()
    expect tab.is_visible("Open my report") and tab.stored(:tab, "grant-code") is none
  })
}

test "a claim above the cost is explained, and what was typed stays" {
  play(() => {
    tab = open_report(award(signed_in("admin"), "Choir", 500))
    add_expense(tab, "Hall", "7", "100", "100.01")
    expect tab.is_visible("The part that this grant paid can't be more than the full cost.")
    expect tab.value("Supplier") == "Hall" and tab.count(css(".entry")) == 0
  })
}

test "listing more than the award is pointed out" {
  play(() => {
    tab = open_report(award(signed_in("admin"), "Choir", 500))
    add_expense(tab, "Hall", "7", "620", "620")
    expect tab.is_visible("Over the award") and tab.texts(css(".stats dd"))[2] == "$120.00"
  })
}

test "a report isn't sent while an expense is typed but not added" {
  play(() => {
    tab = open_report(award(signed_in("admin"), "Choir", 500))
    type_expense(tab, "Hall", "7", "100", "60")
    press_send(tab)
    expect tab.has_text(css("main"), "There's an expense above that you haven't added.")
    tab.click("Clear")
    tab.click("Send the report")
    expect tab.has_text(css("dialog"), "0 expenses")
  })
}

test "an expense is added once, whatever the network does" {
  play(() => {
    choir = award(signed_in("admin"), "Choir", 500)
    tab = open_report(choir)
    tab.set_network(each(:lost_request(1), :lost_reply(1), :repeat(5s)), only: "add_line")
    add_expense(tab, "Hall", "7", "100", "60")
    wait(45s)
    expect report_for(choir).lines.size == 1 and tab.value("Supplier") == ""
  })
}

test "only the queried lines reopen, to be corrected or withdrawn" {
  play(() => {
    admin = signed_in("admin")
    expenses = ["Hall", "Printer", "Pianist"].map(supplier => expense_of(supplier, "7", 100, 60))
    choir = reported(admin, "Choir", 500, expenses)
    admin.send(deciding(choir, 2, :query, "Was it all for the concert?"))
    admin.send(deciding(choir, 3, :query, "Wasn't she a volunteer?"))

    tab = open_report(choir)
    expect tab.has_text(css(".alert"), "2 questions") and tab.count(css(".entry button")) == 2
    tab.click("Answer about line 2")
    tab.type("Your answer", "Only half.")
    tab.type("Part this grant paid", "30")
    tab.click("Send the answer")
    tab.click("Answer about line 3")
    tab.type("Your answer", "She was.")
    tab.click("Withdraw this line")
    tab.click("Send the answer")

    expect tab.texts(css(".stamp")) == ["To review", "Answered", "Withdrawn"]
    expect tab.is_visible("It had said: Printer, receipt 7, $60.00 of $100.00")
    expect tab.texts(css(".stats dd"))[1] == "$90.00" and tab.count(css(".entry button")) == 0
  })
}

test "the part that a grant paid starts as the full cost, unless it has been typed" {
  play(() => {
    tab = open_report(award(signed_in("admin"), "Choir", 500))
    tab.type("Full cost", "80")
    tab.press("tab")
    expect tab.value("Part this grant paid") == "80.00"
    tab.type("Part this grant paid", "30")
    tab.type("Full cost", "90")
    tab.press("tab")
    expect tab.value("Part this grant paid") == "30"
  })
}

test "the next grantee at the same computer sees nothing that the last one typed" {
  play(() => {
    admin = signed_in("admin")
    (choir, pantry) = (award(admin, "Choir", 500), award(admin, "Pantry", 500))
    tab = open_report(choir)
    type_expense(tab, "Secret supplier", "7", "100", "60")
    tab.type("Your name", "Secret person")
    wait(5s)
    tab.click("Leave this report")
    if each(false, true) { tab.reload() }
    expect tab.value("The code on your award letter") == "" and not tab.screen().contains("Secret")

    tab.type("The code on your award letter", pantry.code)
    tab.click("Open my report")
    wait(5s)
    expect tab.value("Supplier") == "" and tab.value("Your name") == ""
    expect not tab.screen().contains("Secret")
  })
}

type Typing = new_expense | changed_expense | sender | answer | invited_expense
type Interruption = nothing | reload | other_screen | grant_closed | code_replaced

// Opens a report, and types a secret in one of its forms.
fn type_secret(admin: TestClient, grant: Award, typing: Typing) -> BrowserTab {
  anonymous().send(Server.report.add_line(grant.code, expense_of("Hall", "7", 100, 60)))
  if typing is :answer {
    send_lines(grant, report_for(grant).lines)
    admin.send(deciding(grant, 1, :query, "Why?"))
  }

  if typing is :invited_expense {
    send_lines(grant, report_for(grant).lines)
    admin.send(inviting(grant))
  }

  tab = open_report(grant)
  match typing {
    :new_expense | :invited_expense => tab.type("Supplier", "Secret")
    :sender => tab.type("Your name", "Secret")
    :changed_expense => {
      tab.click("Change line 1")
      tab.type(css("dialog .fields > :first-child input"), "Secret")
    }
    :answer => {
      tab.click("Answer about line 1")
      tab.type("Your answer", "Secret")
    }
  }

  tab
}

test "leaving a report leaves none of its typing behind, whatever had become of the form" {
  set_time_limit(120s)
  (typing, interruption) = (each(Typing.all), each(Interruption.all))
  play(() => {
    admin = signed_in("admin")
    choir = award(admin, "Choir", 500)
    tab = type_secret(admin, choir, typing)
    match interruption {
      :nothing => if typing is :changed_expense { tab.click("Cancel") }
      :reload => tab.reload()
      :other_screen => for address in ["/desk", "/"] { tab.visit(address) }
      :grant_closed => {
        if typing is :answer | :invited_expense { admin.send(deciding(choir, 1, :disallow)) }
        if typing is :invited_expense { admin.send(withdrawing(choir)) }
        close_grant(admin, choir)
      }
      :code_replaced => admin.send(Server.letters.replace_code(choir.id, Seen.of(choir.code)))
    }

    wait(5s)
    tab.click("Leave this report")
    for _ in 0..2 {
      wait(5s)
      expect tab.is_visible("Open my report") and not tab.screen().contains("Secret")
      expect tab.stored_keys(:session) == [] and tab.stored_keys(:unsent) == []
      tab.reload()
    }

    if interruption is :other_screen {
      for _ in 0..2 { tab.back() }
      wait(5s)
      expect tab.is_visible("Open my report") and not tab.screen().contains("Secret")
    }
  })
}

test "a replaced code stops working in a tab that's already open" {
  play(() => {
    admin = signed_in("admin")
    choir = award(admin, "Choir", 500)
    (grantee, desk) = (open_report(choir), admin.open_tab("/desk/grants/{choir.id}/letter"))
    desk.click("Replace the code")
    desk.click("Replace it")
    desk.click("Copy the code")
    expect desk.copied() == desk.texts(css(".code"))[0] and desk.copied() != choir.code

    wait(5s)
    expect grantee.has_text(css("main"), "That code doesn't open a report.")
    expect not grantee.is_visible("Choir")
  })
}
