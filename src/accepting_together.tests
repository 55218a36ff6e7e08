// Accepting together the lines that have nothing in the margin.
import calls { Edit, Seen }
import tasks
import test_tabs { BrowserTab, css }
import server/scenarios { TestClient, wait }
import ../share/expense { Expense }
import ./account { signed_in }
import ./awards { Award, award, terms_of }
import ./line { expense_of }
import ./main { play }
import ./matching { match_by_hand, rule_on }
import ./report { add, answer_line, reported }
import ./review { account_of, deciding, seen_line }
import ./review_page { open_account }
import ./notes

with scenarios, test_tabs

test "the lines that have nothing in the margin are accepted together, and the rest are left" {
  play(() => {
    admin = signed_in("admin")
    _ = reported(admin, "Pantry", 500, [
      expense_of("Hall", "7", 100, 10), expense_of("Bakery Two", "7", 100, 10),
    ])
    suppliers = ["Printer", "Hall", "Bakery", "Florist", "Pianist", "Coach"]
    choir = reported(
      admin,
      "Choir",
      500,
      suppliers.map(supplier => expense_of(supplier, "7", 100, 20.25)),
    )
    admin.send(Server.notes.add(choir.id, 4, "Ask about this"))
    admin.send(deciding(choir, 5, :query, "Why?"))
    answer_line(choir, 5, expense_of("Pianist", "7", 100, 20), "Because")

    tab = open_account(admin, choir)
    expect tab.is_visible("Lines 1 and 6 have nothing in the margin, and come to $40.50.")
    tab.click("Accept these 2")
    tab.click("Accept them")
    expect tab.texts(css(".stamp"))
      == ["Accepted", "To review", "To review", "To review", "Answered", "Accepted"]
  })
}

test "a line that isn't one to check may still be left out, for a ruling or a note" {
  play(() => {
    admin = signed_in("admin")
    choir = reported(admin, "Choir", 1000, [
      expense_of("Hale", "2041", 300, 300), expense_of("Bus", "5", 300, 300),
      expense_of("Music", "17", 300, 300),
    ])
    pantry = reported(admin, "Pantry", 1000, [expense_of("Hale", "INV-2041", 300, 300)])
    expect lines_to_check(admin) == ["1 line to check"]

    rule_on(admin, choir, :different)
    expect lines_to_check(admin) == [] and offers(admin, choir, "Lines 2 and 3")
    admin.send(deciding(pantry, 1, :disallow))
    expect offers(admin, choir, "Lines 1, 2, and 3")
    admin.send(Server.notes.add(choir.id, 2, "Hm"))
    expect lines_to_check(admin) == [] and offers(admin, choir, "Lines 1 and 3")
  })
}

fn lines_to_check(admin: TestClient) -> List<Text> {
  admin.open_tab("/desk?search=choir").texts(css(".flag"))
}

fn offers(admin: TestClient, grant: Award, lines: Str) -> Bool {
  open_account(admin, grant).has_text(css(".clear-lines"), "{lines} have nothing in the margin")
}

test "lines that come to more than the award aren't offered together" {
  play(() => {
    admin = signed_in("admin")
    choir = reported(admin, "Choir", 99.99, [
      expense_of("Hall", "7", 50, 50), expense_of("Bar", "8", 50, 50),
    ])
    expect not open_account(admin, choir).is_visible("Accept these 2")
  })
}

// ## While the margin is changing

fn five_expenses() -> List<Expense> {
  ["Hall", "Printer", "Florist", "Pianist", "Coach"].map(name => expense_of(name, "7", 10, 10))
}

// Presses the button, and leaves the reviewer being asked.
fn ask_to_accept(admin: TestClient, grant: Award) -> BrowserTab {
  tab = open_account(admin, grant)
  tab.click("Accept these 5")
  tab
}

test "a line that gets a note or a second claim while she's asked is left, and she's told" {
  play(() => {
    admin = signed_in("admin")
    choir = reported(admin, "Choir", 1000, five_expenses())
    tab = ask_to_accept(admin, choir)
    if each(true, false) {
      admin.send(Server.notes.add(choir.id, 3, "Don't accept this."))
    } else {
      _ = reported(admin, "Pantry", 1000, five_expenses()[2..3])
    }

    has_shown_it = each(true, false)
    if has_shown_it { wait(6s) }
    expect tab.count(css("#line-3 .note")) == if has_shown_it { 1 } else { 0 }
    tab.click("Accept them")
    expect tab.texts(css(".stamp")) == ["Accepted", "Accepted", "To review", "Accepted", "Accepted"]

    wait(1m)
    expect tab.is_visible(
      "Line 3 was left, since it has changed or now has something in its margin."
    )
    tab.click("Accept line 3")
    expect tab.texts(css(".stamp")) == List.filled(5, "Accepted")
  })
}

test "she's told of every line that was left, even if a later one is refused" {
  play(() => {
    admin = signed_in("admin")
    choir = reported(admin, "Choir", 1000, five_expenses())
    tab = ask_to_accept(admin, choir)
    for number in [1, 3] { admin.send(Server.notes.add(choir.id, number, "Hm")) }
    cut = Edit.of(terms_of("Choir", 1000), terms_of("Choir", 25))
    _ = admin.send(Server.awards.amend(choir.id, cut))
    tab.click("Accept them")
    expect tab.texts(css(".stamp"))
      == ["To review", "Accepted", "To review", "Accepted", "To review"]
    expect tab.has_text(css("body"), "Lines 1 and 3 were left")
    expect tab.has_text(css("body"), "That's more than the award has left")
  })
}

test "a line whose reply is lost isn't said to have been left" {
  play(() => {
    admin = signed_in("admin")
    tab = ask_to_accept(admin, reported(admin, "Choir", 1000, five_expenses()))
    tab.set_network(:lost_reply(1))
    tab.click("Accept them")
    wait(1m)
    expect tab.texts(css(".stamp")) == List.filled(5, "Accepted")
    expect not tab.screen().contains("left")
  })
}

test "a note that races with the acceptance either stops it or comes after it" {
  play(() => {
    simulate(only: [], () => {
      admin = signed_in("admin")
      choir = reported(admin, "Choir", 1000, five_expenses()[..1])
      seen = Seen.of(seen_line(choir))
      _ = tasks.map_index(2, i => if i == 0 {
        admin.post_call(Server.review.accept_if_clear(seen))
      } else {
        admin.post_call(Server.notes.add(choir.id, 1, "Hm"))
      })

      written = account_of(admin, choir).daybook[2..].map(entry => entry.text)
      expect written == ["Hm"] or written == ["Accepted $10.00 on line 1", "Hm"]
    })
  })
}

// What another screen may do about a line.
table Meanwhile       | leaves_it: Bool {
  note                | true
  same_receipt        | true
  disallowed_claim    | true
  near_match          | true
  told_apart          | true
  matched_by_hand     | true
  queried             | true
  answered            | true
  disallowed          | true
  note_on_grant       | false
  note_on_other_grant | false
  draft_claim         | false
}

fn bring_about(admin: TestClient, choir: Award, number: Int, meanwhile: Meanwhile) {
  expense = copy five_expenses()[number - 1]
  match meanwhile {
    :note => admin.send(Server.notes.add(choir.id, number, "Hm"))
    :note_on_grant => admin.send(Server.notes.add(choir.id, none, "Hm"))
    :draft_claim => add(award(admin, "Pantry", 1000), expense)
    :same_receipt | :disallowed_claim => {
      pantry = reported(admin, "Pantry", 1000, [expense])
      if meanwhile is :disallowed_claim { admin.send(deciding(pantry, 1, :disallow)) }
    }
    :near_match | :told_apart => {
      pantry = reported(admin, "Pantry", 1000, [Expense { ..expense, receipt_number: "INV-7" }])
      if meanwhile is :told_apart { rule_on(admin, pantry, :different) }
    }
    :matched_by_hand | :note_on_other_grant => {
      pantry = reported(admin, "Pantry", 1000, [expense_of("Bus", "77", 10, 10)])
      if meanwhile is :matched_by_hand {
        match_by_hand(admin, pantry, choir, number)
      } else {
        admin.send(Server.notes.add(pantry.id, 1, "Hm"))
      }
    }
    :queried | :answered => {
      admin.send(deciding(choir, number, :query, "Why?"))
      if meanwhile is :answered { answer_line(choir, number, expense, "Because") }
    }
    :disallowed => admin.send(deciding(choir, number, :disallow))
  }
}

test "whatever reaches a line before its turn, just the lines that are still clear are accepted" {
  set_time_limit(5m)
  (meanwhile, number, has_agreed) = (each(Meanwhile.all), each(1, 5), each(false, true))
  play(() => {
    admin = signed_in("admin")
    choir = reported(admin, "Choir", 1000, five_expenses())
    tab = ask_to_accept(admin, choir)
    if has_agreed {
      tab.set_network(:late_request(1s))
      tab.click("Accept them")
    }

    bring_about(admin, choir, number, meanwhile)
    if not has_agreed { tab.click("Accept them") }
    wait(10s)

    lines = account_of(admin, choir).lines
    left = lines.filter(reviewed => reviewed.line.status != :accepted(10))
    expect left.map(reviewed => reviewed.number) == if meanwhile.leaves_it { [number] } else { [] }
    expect tab.screen().contains("Line {number} was left") == meanwhile.leaves_it
  })
}
