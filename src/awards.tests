import calls { Seen }
import test_tabs { css }
import server/scenarios { TestClient }
import ../share/money { Amount }
import ./account { signed_in }
import ./letters
import ./main { play }
import ./report { reported }
import ./review_page { open_account }

with scenarios

pub data Award { id: Int, code: Text }

pub fn terms_of(grantee: Str, amount: Amount) -> Terms {
  report_due = time.Date.of(2027, 4, 30) else panic("that's a date")
  Terms { grantee, purpose: "Project", award: amount, report_due }
}

pub fn award(reviewer: TestClient, grantee: Str, amount: Amount) -> Award {
  id = reviewer.send(Server.awards.add(terms_of(grantee, amount)))
  Award { id, code: reviewer.send(Server.letters.letter(id)).code }
}

test "a reviewer enters an award, and gets its letter" with test_tabs {
  play(() => {
    admin = signed_in("admin")
    tab = admin.open_tab("/desk")
    tab.click("New award")
    tab.type("Grantee", "Riverside Choir")
    tab.type("What it's for", "Spring concert")
    tab.type("Award", each("1200.5", "1,200.50"))
    tab.type("Report due", "2027-04-30")
    tab.click("Enter the award")
    expect tab.texts(css(".letter strong"))[..2] == ["$1,200.50", "April 30, 2027"]
    expect tab.texts(css(".code")) == [admin.send(Server.letters.letter(1)).code]
    tab.click("Grants")
    expect tab.texts(css("tbody .name")) == ["Riverside Choir"]
  })
}

test "of two people who replace a code at once, the second is refused" {
  play(() => {
    admin = signed_in("admin")
    Award { id, code } = award(admin, "Choir", 500)
    admin.send(Server.letters.replace_code(id, Seen.of(code)))
    replaced = admin.send(Server.letters.letter(id)).code
    expect replaced != code and replaced.size == 19
    expect admin.send(Server.letters.replace_code(id, Seen.of(code))) fails e
      and e.code == "changed_elsewhere"
  })
}

test "a reviewer amends an award" with test_tabs {
  play(() => {
    admin = signed_in("admin")
    tab = open_account(admin, reported(admin, "Choir", 500, []))
    tab.click("Amend")
    tab.type("Award", "650")
    tab.click("Save")
    expect tab.texts(css(".stats dd"))[0] == "$650.00"
      and tab.is_visible("The report lists no expenses.")
  })
}

test "an amendment doesn't undo someone else's" {
  play(() => {
    admin = signed_in("admin")
    (id, first) = (award(admin, "Choir", 500).id, terms_of("Choir", 500))
    _ = admin.send(Server.awards.amend(id, Edit.of(first, terms_of("Choir", 600))))
    expect admin.send(Server.awards.amend(id, Edit.of(first, terms_of("Chorus", 500)))) fails _
    expect admin.send(Server.letters.letter(id)).terms == terms_of("Choir", 600)
  })
}
