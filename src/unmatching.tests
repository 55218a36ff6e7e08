// Taking back a match, when a receipt may have more than two wordings.
import calls { Seen }
import test_tabs { BrowserTab, css }
import server/scenarios { TestClient, wait }
import ./account { signed_in }
import ./awards { Award }
import ./line { expense_of }
import ./main { play }
import ./report { reported }
import ./review { ReviewedLine, deciding }
import ./review_page { open_account }
import ./matching

with scenarios, test_tabs

fn sent_by(admin: TestClient, grantee: Str, supplier: Str, number: Str) -> Award {
  reported(admin, grantee, 1000, [expense_of(supplier, number, 300, 300)])
}

// Rules that two reports' first lines are one receipt.
fn match_by_hand(admin: TestClient, first: Award, second: Award) {
  choices = admin.send(Server.matching.choices(first.id, 1, second.id))
  admin.send(Server.matching.link(Seen.of(choices[0].comparison)))
}

fn first_line(admin: TestClient, grant: Award) -> ReviewedLine {
  copy admin.send(Server.review.account(grant.id)).lines[0]
}

// The other grants that have a line on the same receipt as this one's first.
fn sharers(admin: TestClient, grant: Award) -> List<Int> {
  (first_line(admin, grant).margin.shared?.claims else []).map(other => other.grant_id)
}

fn last_entry(admin: TestClient, grant: Award) -> Text? {
  admin.send(Server.review.account(grant.id)).daybook.last()?.text
}

fn choose(tab: BrowserTab, words: Str) {
  tab.click(css("dialog label", showing: words))
  tab.click("Unmatch it")
}

// The choir's line is matched with the pantry's, which is accepted, and by mistake with the bus.
fn three_wordings(admin: TestClient) -> (Award, Award, Award) {
  choir = sent_by(admin, "Choir", "Costco", "558213")
  pantry = sent_by(admin, "Pantry", "Costco", "3/14/2027")
  youth = sent_by(admin, "Youth club", "Bus", "77")
  for other in [pantry, youth] { match_by_hand(admin, choir, other) }
  admin.send(deciding(pantry, 1, :accept(300)))
  (choir, pantry, youth)
}

test "with three wordings, Unmatch shows them all, and canceling changes nothing" {
  play(() => {
    admin = signed_in("admin")
    (choir, pantry, youth) = three_wordings(admin)
    before = [choir, pantry, youth].map(grant => admin.send(Server.review.account(grant.id)))
    tab = open_account(admin, choir)
    tab.click("Unmatch line 1")
    expect sharers(admin, choir) == [pantry.id, youth.id]
    expect tab.texts(css("dialog label b"))
      == ["Costco, receipt 558213", "Costco, receipt 3/14/2027", "Bus, receipt 77"]
    expect tab.texts(css("dialog label small"))
      == ["Choir: Project, line 1", "Pantry: Project, line 1", "Youth club: Project, line 1"]
    expect tab.is_disabled("Unmatch it")

    tab.click(css("dialog label", showing: "Bus, receipt 77"))
    if each(true, false) { tab.click("Cancel") } else { tab.press("escape") }
    expect tab.count(css("dialog[open]")) == 0
    expect [choir, pantry, youth].map(grant => admin.send(Server.review.account(grant.id)))
      == before
  })
}

test "the wording that's chosen leaves, and its own grant's daybook says so" {
  play(() => {
    admin = signed_in("admin")
    (choir, pantry, youth) = three_wordings(admin)
    tab = open_account(admin, choir)
    tab.click("Unmatch line 1")
    choose(tab, "Bus, receipt 77")
    expect tab.count(css("dialog[open]")) == 0
    expect tab.texts(css(".shared a")) == ["Pantry: Project"] and tab.is_visible("No room is left.")
    expect first_line(admin, pantry).line.status == :accepted(300)

    expect open_account(admin, youth).count(css(".margin .note")) == 0
    expect first_line(admin, youth).room == 300
    expect last_entry(admin, youth) == "Took back a ruling on line 1's receipt"
    expect last_entry(admin, choir) == "Matched line 1 with line 1 of grant no. 3"
  })
}

test "a choice is refused if its line has changed, and can then be made again" {
  play(() => {
    admin = signed_in("admin")
    (choir, pantry, youth) = three_wordings(admin)
    tab = open_account(admin, choir)
    tab.click("Unmatch line 1")
    admin.send(deciding(youth, 1, :query, "Which trip?"))
    wait(each(0s, 6s))
    choose(tab, "Bus, receipt 77")
    expect tab.has_text(css("dialog[open]"), "changed")
    expect sharers(admin, choir) == [pantry.id, youth.id]

    choose(tab, "Bus, receipt 77")
    expect sharers(admin, choir) == [pantry.id]
  })
}
