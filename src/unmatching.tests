// Taking back a match, when a receipt may have more than two wordings.
import calls { Seen }
import tasks
import test_tabs { BrowserTab, css }
import server/scenarios { TestClient, wait }
import ./account { signed_in }
import ./awards { Award, award }
import ./line { expense_of }
import ./main { play }
import ./report { add, report_for, reported }
import ./review { ReviewedLine, account_of, deciding, reviewed_line }
import ./review_page { open_account }
import ./matching { match_by_hand }

with scenarios, test_tabs

fn sent_by(admin: TestClient, grantee: Str, supplier: Str, number: Str) -> Award {
  reported(admin, grantee, 1000, [expense_of(supplier, number, 300, 300)])
}

// The other grants that have a line on the same receipt as this one's first.
fn sharers(admin: TestClient, grant: Award) -> List<Int> {
  (reviewed_line(admin, grant).margin.shared?.claims else []).map(other => other.grant_id)
}

fn last_entry(admin: TestClient, grant: Award) -> Text? {
  account_of(admin, grant).daybook.last()?.text
}

fn choose(tab: BrowserTab, words: Str) {
  tab.click(css("dialog label", showing: words))
  tab.click("Unmatch it")
}

// The choir's line is matched with the pantry's, which is accepted, and by mistake with the bus.
fn three_wordings(admin: TestClient) -> (Award, Award, Award) {
  choir = sent_by(admin, "Choir", "Costco", "558213")
  pantry = sent_by(admin, "Pantry", "Costco", "3/14/2027")
  youth = sent_by(admin, "Youth club", "Bus", "77")
  for other in [pantry, youth] { match_by_hand(admin, choir, other) }
  admin.send(deciding(pantry, 1, :accept(300)))
  (choir, pantry, youth)
}

test "with three wordings, Unmatch shows them all, and canceling changes nothing" {
  play(() => {
    admin = signed_in("admin")
    (choir, pantry, youth) = three_wordings(admin)
    before = [choir, pantry, youth].map(grant => account_of(admin, grant))
    tab = open_account(admin, choir)
    tab.click("Unmatch line 1")
    expect sharers(admin, choir) == [pantry.id, youth.id]
    expect tab.texts(css("dialog label b"))
      == ["Costco, receipt 558213", "Costco, receipt 3/14/2027", "Bus, receipt 77"]
    expect tab.texts(css("dialog label small"))
      == ["Choir: Project, line 1", "Pantry: Project, line 1", "Youth club: Project, line 1"]
    expect tab.is_disabled("Unmatch it")

    tab.click(css("dialog label", showing: "Bus, receipt 77"))
    if each(true, false) { tab.click("Cancel") } else { tab.press("escape") }
    expect tab.count(css("dialog[open]")) == 0
    expect [choir, pantry, youth].map(grant => account_of(admin, grant)) == before
  })
}

test "the wording that's chosen leaves, and its own grant's daybook says so" {
  play(() => {
    admin = signed_in("admin")
    (choir, pantry, youth) = three_wordings(admin)
    tab = open_account(admin, choir)
    tab.click("Unmatch line 1")
    choose(tab, "Bus, receipt 77")
    expect tab.count(css("dialog[open]")) == 0
    expect tab.texts(css(".shared a")) == ["Pantry: Project"] and tab.is_visible("No room is left.")
    expect reviewed_line(admin, pantry).line.status == :accepted(300)

    expect open_account(admin, youth).count(css(".margin .note")) == 0
    expect reviewed_line(admin, youth).room == 300
    expect last_entry(admin, youth) == "Took back a ruling on line 1's receipt"
    expect last_entry(admin, choir) == "Matched line 1 with line 1 of grant no. 3"
  })
}

test "a choice is refused if its line has changed, and can then be made again" {
  play(() => {
    admin = signed_in("admin")
    (choir, pantry, youth) = three_wordings(admin)
    tab = open_account(admin, choir)
    tab.click("Unmatch line 1")
    admin.send(deciding(youth, 1, :query, "Which trip?"))
    wait(each(0s, 6s))
    choose(tab, "Bus, receipt 77")
    expect tab.has_text(css("dialog[open]"), "changed")
    expect sharers(admin, choir) == [pantry.id, youth.id]

    choose(tab, "Bus, receipt 77")
    expect sharers(admin, choir) == [pantry.id]
  })
}

test "a choice is refused if its line has been matched elsewhere since" {
  play(() => {
    admin = signed_in("admin")
    (choir, _, youth) = three_wordings(admin)
    garden = sent_by(admin, "Garden", "Coach hire", "3/2/2027")
    tab = open_account(admin, choir)
    tab.click("Unmatch line 1")
    other_tab = open_account(admin, youth)
    other_tab.click("Unmatch line 1")
    choose(other_tab, "Bus, receipt 77")
    match_by_hand(admin, youth, garden)

    choose(tab, "Bus, receipt 77")
    expect tab.has_text(css("dialog[open]"), "That line is no longer on this receipt.")
    expect tab.count(css("dialog label")) == 2 and sharers(admin, youth) == [garden.id]
  })
}

test "of two reviewers who choose one wording at once, the second is refused" {
  play(() => {
    simulate(only: [], () => {
      admin = signed_in("admin")
      (choir, pantry, _) = three_wordings(admin)
      bus = Seen.of(admin.send(Server.matching.leavers(choir.id, 1))[2].line)
      requests = [choir, pantry].map(grant => Server.matching.unlink_chosen(grant.id, 1, bus))
      statuses = tasks.map_index(2, i => admin.post_call(requests[i]).status())
      expect statuses.sorted() == [200, 400] and sharers(admin, choir) == [pantry.id]
    })
  })
}

test "a wording is shown once, by the page's own line if that has it, and never by a draft" {
  play(() => {
    admin = signed_in("admin")
    _ = three_wordings(admin)
    garden = sent_by(admin, "Garden", "The Bus Co.", "#77")
    add(award(admin, "Library", 1000), expense_of("Costco", "558213", 300, 300))
    tab = open_account(admin, garden)
    tab.click("Unmatch line 1")
    expect tab.texts(css("dialog label small")) == [
      "Garden: Project, line 1",
      "With 1 more line worded alike, from Youth club",
      "Choir: Project, line 1",
      "Pantry: Project, line 1",
    ]

    choose(tab, "The Bus Co., receipt #77")
    expect tab.texts(css(".shared a")) == ["Youth club: Project"]
    expect last_entry(admin, garden) == "Took back a ruling on line 1's receipt"
  })
}

// ## Any receipt

// No two of these are a near match. There are more of them than a margin names.
const suppliers: List<Text> = [
  "Hall", "Bus", "Costco", "Florist", "Pianist", "Printer", "Bakery", "Zoo",
]

// Sends a report of one line, has every other one accepted, and puts it on the others' receipt.
fn add_sharer(admin: TestClient, edit grants: List<Award>, supplier: Str) {
  grant = reported(admin, "Choir", 1000, [expense_of(supplier, "7", 300, 1)])
  if grants.size % 2 == 0 { admin.send(deciding(grant, 1, :accept(1))) }
  if not grants.is_empty() and sharers(admin, grant).is_empty() {
    match_by_hand(admin, grants[grants.size / 2], grant)
  }

  grants.push(grant)
}

// Each line claims $1, so its margin's total counts the lines on its receipt.
fn lines_on_receipt(admin: TestClient, grant: Award) -> Int {
  (reviewed_line(admin, grant).margin.shared?.tally.claimed.units else 100) / 100
}

test "a wording leaves only if it's chosen or one of two, and no decision changes" {
  set_time_limit(5m)
  receipts: [List<Text>] = [
    ["Hall", "Bus"], ["Hall", "Bus", "Bus"], ["Hall", "Bus", "Costco"],
    ["Hall", "Bus", "Costco", "Bus"], suppliers,
  ]
  shown = receipts[each(0..receipts.size)]
  wordings = Set.of(shown).into_list()
  own = each(0, shown.size - 1)
  chosen = if wordings.size > 2 { some(wordings[each(0, 1, wordings.size - 1)]) } else { none }

  // This line joins the receipt from another screen, and the page hasn't heard of it yet.
  unseen: Text? = each(none, some("Hall"), some("Garage"))

  play(() => {
    admin = signed_in("admin")
    var grants = List<Award>(), lines = copy shown
    for supplier in shown { add_sharer(admin, edit grants, supplier) }
    tab = open_account(admin, grants[own])
    if unseen is some(supplier) {
      add_sharer(admin, edit grants, supplier)
      lines.push(supplier)
    }

    reports = grants.map(report_for)
    expect tab.has_text(css(".verdict"), "${shown.size}.00 claimed altogether")
    tab.click("Unmatch line 1")
    if chosen is some(supplier) {
      expect grants.all(grant => lines_on_receipt(admin, grant) == lines.size)
      choose(tab, "{supplier}, receipt")
    }

    leaver = if Set.of(lines).size == 2 { some(lines[own]) } else { chosen }
    for i, grant in grants {
      expect lines_on_receipt(admin, grant)
        == lines.count(other => (other == leaver) == (lines[i] == leaver))
    }

    expect grants.map(report_for) == reports
  })
}
