// Taking back a match.
import calls { Seen }
import tasks
import test_tabs { BrowserTab, css }
import server/scenarios { TestClient, wait }
import ./account { signed_in }
import ./awards { Award, award }
import ./closings { close_grant }
import ./line { expense_of }
import ./main { play }
import ./matching { match_by_hand, rule_on, three_hales, two_hales }
import ./matching_page { Fate, bring_to, costco_twice }
import ./report { add, answer_line, report_for, reported, send_lines }
import ./review { account_of, deciding, reviewed_line, seen_line }
import ./review_page { open_account }

with scenarios, test_tabs

fn sent_by(admin: TestClient, grantee: Str, supplier: Str, number: Str) -> Award {
  reported(admin, grantee, 1000, [expense_of(supplier, number, 300, 300)])
}

// The other grants that have a line on the same receipt as this one's first.
fn sharers(admin: TestClient, grant: Award) -> List<Int> {
  (reviewed_line(admin, grant).margin.shared?.claims else []).map(other => other.grant_id)
}

fn last_entry(admin: TestClient, grant: Award) -> Text? {
  account_of(admin, grant).daybook.last()?.text
}

// ## One wording, or two

test "lines with the same supplier and number can't be unmatched" {
  play(() => {
    (admin, hall) = (signed_in("admin"), expense_of("Hall", "7", 100, 60))
    choir = reported(admin, "Choir", 500, [hall, hall])
    admin.send(Server.matching.unlink(Seen.of(seen_line(choir))))
    expect reviewed_line(admin, choir).margin.shared is not none
  })
}

test "a near match is open again once it's unmatched" {
  play(() => {
    admin = signed_in("admin")
    choir = reported(admin, "Choir", 500, [expense_of("Hale & Sons", "2041", 100, 60)])
    _ = reported(admin, "Pantry", 500, [expense_of("Hale Printers", "2014", 100, 30)])
    tab = open_account(admin, choir)
    for button in ["Different", "Look again", "Same receipt", "Unmatch line 1"] {
      tab.click(button)
    }

    expect tab.is_visible("Same receipt") and tab.count(css(".shared")) == 0
  })
}

test "a line that a match left with no room is accepted in full once it's unmatched" {
  play(() => {
    admin = signed_in("admin")
    (choir, pantry) = costco_twice(admin)
    admin.send(deciding(choir, 1, :accept(87.12)))
    match_by_hand(admin, pantry, choir)
    tab = open_account(admin, pantry)
    expect tab.is_visible("No room is left.")
    tab.click("Unmatch line 1")
    tab.click("Accept line 1")
    expect tab.texts(css(".entry .accepted span")) == ["$87.12"]
  })
}

test "any two sent lines can be unmatched, whatever has become of them" {
  set_time_limit(5m)
  (own_fate, other_fate) = (each(Fate.all), each(Fate.all))
  play(() => {
    admin = signed_in("admin")
    (choir, pantry) = costco_twice(admin)
    bring_to(admin, pantry, own_fate)
    bring_to(admin, choir, other_fate)
    match_by_hand(admin, pantry, choir)

    tab = open_account(admin, pantry)
    tab.click("Unmatch line 1")
    expect tab.count(css(".margin .note")) == 0
  })
}

test "a match can be taken back while an undecided line gives a lower cost" {
  play(() => {
    admin = signed_in("admin")
    youth = award(admin, "Youth club", 500)
    (choir, _) = two_hales(admin)
    rule_on(admin, choir, :same)
    admin.send(deciding(choir, 1, :accept(60)))
    add(youth, expense_of("Hale & Sons", "2041", 50, 5))
    send_lines(youth, report_for(youth).lines)

    admin.send(Server.matching.unlink(Seen.of(seen_line(choir))))
    expect reviewed_line(admin, choir).margin.wordings == 1
  })
}

// ## Three wordings

fn choose(tab: BrowserTab, words: Str) {
  tab.click(css("dialog label", showing: words))
  tab.click("Unmatch it")
}

// The choir's line is matched with the pantry's, and by mistake with the youth club's bus.
fn three_undecided_wordings(admin: TestClient) -> (Award, Award, Award) {
  choir = sent_by(admin, "Choir", "Costco", "558213")
  pantry = sent_by(admin, "Pantry", "Costco", "3/14/2027")
  youth = sent_by(admin, "Youth club", "Bus", "77")
  for other in [pantry, youth] { match_by_hand(admin, choir, other) }
  (choir, pantry, youth)
}

// The same, with the pantry's line accepted.
fn three_wordings(admin: TestClient) -> (Award, Award, Award) {
  (choir, pantry, youth) = three_undecided_wordings(admin)
  admin.send(deciding(pantry, 1, :accept(300)))
  (choir, pantry, youth)
}

test "with three wordings, Unmatch shows them all, and canceling changes nothing" {
  play(() => {
    admin = signed_in("admin")
    (choir, pantry, youth) = three_wordings(admin)
    before = [choir, pantry, youth].map(grant => account_of(admin, grant))
    tab = open_account(admin, choir)
    tab.click("Unmatch line 1")
    expect sharers(admin, choir) == [pantry.id, youth.id]
    expect tab.texts(css("dialog label b"))
      == ["Costco, receipt 558213", "Costco, receipt 3/14/2027", "Bus, receipt 77"]
    expect tab.texts(css("dialog label small"))
      == ["Choir: Project, line 1", "Pantry: Project, line 1", "Youth club: Project, line 1"]
    expect tab.is_disabled("Unmatch it")

    tab.click(css("dialog label", showing: "Bus, receipt 77"))
    if each(true, false) { tab.click("Cancel") } else { tab.press("escape") }
    expect tab.count(css("dialog[open]")) == 0
    expect [choir, pantry, youth].map(grant => account_of(admin, grant)) == before
  })
}

test "the wording that's chosen leaves, and its own grant's daybook says so" {
  play(() => {
    admin = signed_in("admin")
    (choir, pantry, youth) = three_wordings(admin)
    tab = open_account(admin, choir)
    tab.click("Unmatch line 1")
    choose(tab, "Bus, receipt 77")
    expect tab.count(css("dialog[open]")) == 0
    expect tab.texts(css(".shared a")) == ["Pantry: Project"] and tab.is_visible("No room is left.")
    expect reviewed_line(admin, pantry).line.status == :accepted(300)

    expect open_account(admin, youth).count(css(".margin .note")) == 0
    expect reviewed_line(admin, youth).room == 300
    expect last_entry(admin, youth) == "Took back a ruling on line 1's receipt"
    expect last_entry(admin, choir) == "Matched line 1 with line 1 of grant no. 3"
  })
}

test "a closed grant's wording can leave, and that grant stays closed" {
  play(() => {
    admin = signed_in("admin")
    (choir, pantry, youth) = three_undecided_wordings(admin)
    admin.send(deciding(youth, 1, :accept(300)))
    close_grant(admin, youth)
    tab = open_account(admin, choir)
    tab.click("Unmatch line 1")
    choose(tab, "Bus, receipt 77")

    expect report_for(youth).closing?.to_return == 700
    expect last_entry(admin, youth) == "Took back a ruling on line 1's receipt"
    expect sharers(admin, choir) == [pantry.id] and reviewed_line(admin, choir).room == 300
  })
}

test "a withdrawn line's wording still counts, and one that's been corrected away doesn't" {
  play(() => {
    admin = signed_in("admin")
    (choir, pantry, youth) = three_undecided_wordings(admin)
    admin.send(deciding(youth, 1, :query, "Which trip?"))
    answer_line(youth, 1, none, "Sorry")
    tab = open_account(admin, choir)
    expect tab.texts(css(".shared button")) == ["Unmatch…"]
    tab.click("Unmatch line 1")
    expect tab.count(css("dialog label")) == 3
    tab.click("Cancel")

    admin.send(deciding(youth, 1, :query, "Are you sure?"))
    answer_line(youth, 1, expense_of("Bus", "78", 300, 300), "It was this one")
    wait(2s)
    expect tab.texts(css(".shared button")) == ["Unmatch"]
    tab.click("Unmatch line 1")
    expect tab.count(css("dialog[open]")) == 0
    for grant in [choir, pantry, youth] {
      expect open_account(admin, grant).count(css(".margin .note")) == 0
    }
  })
}

test "a third wording leaves only if it's chosen, and its near match is then open again" {
  play(() => {
    admin = signed_in("admin")
    (choir, youth) = three_hales(admin)
    chosen = Seen.of(seen_line(youth))
    expect admin.send(Server.matching.unlink(chosen)) fails e and e.code == "needs_choice"
    admin.send(Server.matching.unlink_chosen(choir.id, 1, chosen))
    expect reviewed_line(admin, choir).margin.shared?.tally.claimed == 120
    left = reviewed_line(admin, youth).margin
    expect left.shared is none and left.has_open_near_match
  })
}

test "a choice is refused if its line has changed, and can then be made again" {
  play(() => {
    admin = signed_in("admin")
    (choir, pantry, youth) = three_wordings(admin)
    tab = open_account(admin, choir)
    tab.click("Unmatch line 1")
    admin.send(deciding(youth, 1, :query, "Which trip?"))
    wait(each(0s, 6s))
    choose(tab, "Bus, receipt 77")
    expect tab.has_text(css("dialog[open]"), "changed")
    expect sharers(admin, choir) == [pantry.id, youth.id]

    choose(tab, "Bus, receipt 77")
    expect sharers(admin, choir) == [pantry.id]
  })
}

test "a choice is refused if its line has been matched elsewhere since" {
  play(() => {
    admin = signed_in("admin")
    (choir, _, youth) = three_wordings(admin)
    garden = sent_by(admin, "Garden", "Coach hire", "3/2/2027")
    tab = open_account(admin, choir)
    tab.click("Unmatch line 1")
    other_tab = open_account(admin, youth)
    other_tab.click("Unmatch line 1")
    choose(other_tab, "Bus, receipt 77")
    match_by_hand(admin, youth, garden)

    choose(tab, "Bus, receipt 77")
    expect tab.has_text(css("dialog[open]"), "That line is no longer on this receipt.")
    expect tab.count(css("dialog label")) == 2 and sharers(admin, youth) == [garden.id]
  })
}

test "of two reviewers who choose one wording at once, the second is refused" {
  play(() => {
    simulate(only: [], () => {
      admin = signed_in("admin")
      (choir, pantry, _) = three_wordings(admin)
      bus = Seen.of(admin.send(Server.matching.leavers(choir.id, 1))[2].line)
      requests = [choir, pantry].map(grant => Server.matching.unlink_chosen(grant.id, 1, bus))
      statuses = tasks.map_index(2, i => admin.post_call(requests[i]).status())
      expect statuses.sorted() == [200, 400] and sharers(admin, choir) == [pantry.id]
    })
  })
}

test "a wording is shown once, by the page's own line if that has it, and never by a draft" {
  play(() => {
    admin = signed_in("admin")
    _ = three_wordings(admin)
    garden = sent_by(admin, "Garden", "The Bus Co.", "#77")
    add(award(admin, "Library", 1000), expense_of("Costco", "558213", 300, 300))
    tab = open_account(admin, garden)
    tab.click("Unmatch line 1")
    expect tab.texts(css("dialog label small")) == [
      "Garden: Project, line 1",
      "With 1 more line worded alike, from Youth club",
      "Choir: Project, line 1",
      "Pantry: Project, line 1",
    ]

    choose(tab, "The Bus Co., receipt #77")
    expect tab.texts(css(".shared a")) == ["Youth club: Project"]
    expect last_entry(admin, garden) == "Took back a ruling on line 1's receipt"
  })
}

// ## Any receipt

// No two of these are a near match. There are more of them than a margin names.
const suppliers: List<Text> = [
  "Hall", "Bus", "Costco", "Florist", "Pianist", "Printer", "Bakery", "Zoo",
]

// Sends a report of one line, has every other one accepted, and puts it on the others' receipt.
fn add_sharer(admin: TestClient, edit grants: List<Award>, supplier: Str) {
  grant = reported(admin, "Choir", 1000, [expense_of(supplier, "7", 300, 1)])
  if grants.size % 2 == 0 { admin.send(deciding(grant, 1, :accept(1))) }
  if not grants.is_empty() and sharers(admin, grant).is_empty() {
    match_by_hand(admin, grants[grants.size / 2], grant)
  }

  grants.push(grant)
}

// Each line claims $1, so its margin's total counts the lines on its receipt.
fn lines_on_receipt(admin: TestClient, grant: Award) -> Int {
  (reviewed_line(admin, grant).margin.shared?.tally.claimed.units else 100) / 100
}

test "a wording leaves only if it's chosen or one of two, and no decision changes" {
  set_time_limit(5m)
  receipts: [List<Text>] = [
    ["Hall", "Bus"], ["Hall", "Bus", "Bus"], ["Hall", "Bus", "Costco"],
    ["Hall", "Bus", "Costco", "Bus"], suppliers,
  ]
  shown = receipts[each(0..receipts.size)]
  wordings = Set.of(shown).into_list()
  own = each(0, shown.size - 1)
  chosen = if wordings.size > 2 { some(wordings[each(0, 1, wordings.size - 1)]) } else { none }

  // This line joins the receipt from another screen, and the page hasn't heard of it yet.
  unseen: Text? = each(none, some("Hall"), some("Garage"))

  play(() => {
    admin = signed_in("admin")
    var grants = List<Award>(), lines = copy shown
    for supplier in shown { add_sharer(admin, edit grants, supplier) }
    tab = open_account(admin, grants[own])
    if unseen is some(supplier) {
      add_sharer(admin, edit grants, supplier)
      lines.push(supplier)
    }

    reports = grants.map(report_for)
    expect tab.has_text(css(".verdict"), "${shown.size}.00 claimed altogether")
    tab.click("Unmatch line 1")
    if chosen is some(supplier) {
      expect grants.all(grant => lines_on_receipt(admin, grant) == lines.size)
      choose(tab, "{supplier}, receipt")
    }

    leaver = if Set.of(lines).size == 2 { some(lines[own]) } else { chosen }
    for i, grant in grants {
      expect lines_on_receipt(admin, grant)
        == lines.count(other => (other == leaver) == (lines[i] == leaver))
    }

    expect grants.map(report_for) == reports
  })
}
