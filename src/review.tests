import calls { Edit, ExportCall }
import tasks
import server/scenarios { TestClient, anonymous }
import ./account { signed_in }
import ./awards { Award, award, terms_of }
import ./line { expense_of }
import ./main { play }
import ./people { invited }
import ./report { report_for, reported }

with scenarios

pub fn account_of(reader: TestClient, grant: Award) -> Account {
  reader.send(Server.review.account(grant.id))
}

// These two count lines by their places, so they suit a report that has had none removed.
pub fn reviewed_line(reader: TestClient, grant: Award, number: Int = 1) -> ReviewedLine {
  copy account_of(reader, grant).lines[number - 1]
}

// A line as it is now. It's read with the code, so that a test can name a draft too.
pub fn seen_line(grant: Award, number: Int = 1) -> SeenLine {
  SeenLine { grant_id: grant.id, number, revision: report_for(grant).lines[number - 1].revision }
}

// The call that decides a line as it is now.
pub fn deciding(grant: Award, number: Int, decision: Decision, words: Str = "") -> ExportCall<()> {
  Server.review.decide(Seen.of(seen_line(grant, number)), decision, words)
}

test "two grants share a receipt up to its cost, and not a penny over" {
  play(() => {
    admin = signed_in("admin")
    choir = reported(admin, "Choir", 500, [expense_of("Hale & Sons", "HS-41", 100, 60)])
    pantry = reported(admin, "Pantry", 500, [expense_of("hale and sons ltd", "hs 41", 100, 70)])
    admin.send(deciding(choir, 1, :accept(60)))
    expect admin.send(deciding(pantry, 1, :accept(40.01))) fails e
      and e.message.contains("It cost $100.00, and $60.00 of it has been accepted on other lines.")
    admin.send(deciding(pantry, 1, :accept(40)))

    // Taking back a decision frees its share, and a line's own share doesn't count against it.
    admin.send(deciding(choir, 1, each(:disallow, :reconsider, :query), "Why?"))
    admin.send(deciding(pantry, 1, :accept(70)))
    expect report_for(choir).accepted == 0 and report_for(pantry).accepted == 70
  })
}

test "one report can't claim a receipt twice over" {
  play(() => {
    (admin, hall) = (signed_in("admin"), expense_of("Hall", "7", 100, 100))
    choir = reported(admin, "Choir", 500, [hall, hall])
    admin.send(deciding(choir, 1, :accept(100)))
    expect admin.send(deciding(choir, 2, :accept(0.01))) fails e and e.code == "over_cost"
  })
}

test "giving a higher cost makes no more room, whichever line is accepted first" {
  play(() => {
    admin = signed_in("admin")
    honest = reported(admin, "Choir", 500, [expense_of("Hall", "7", 100, 60)])
    padded = reported(admin, "Pantry", 500, [expense_of("Hall", "7", 300, 60)])
    (first, second) = each((honest, padded), (padded, honest))
    admin.send(deciding(first, 1, :accept(60)))
    expect admin.send(deciding(second, 1, :accept(60))) fails e and e.code == "over_cost"
  })
}

test "a lower cost is the limit while its line is undecided, but not once it's disallowed" {
  play(() => {
    admin = signed_in("admin")
    choir = reported(admin, "Choir", 500, [expense_of("Hall", "7", 100, 60)])
    pantry = reported(admin, "Pantry", 500, [expense_of("Hall", "7", 300, 200)])
    expect admin.send(deciding(pantry, 1, :accept(200))) fails e and e.code == "over_cost"
    admin.send(deciding(choir, 1, :disallow))
    admin.send(deciding(pantry, 1, :accept(200)))
  })
}

test "the desk sees nothing of a draft, even in the margin" {
  play(() => {
    admin = signed_in("admin")
    choir = reported(admin, "Choir", 500, [expense_of("Hall", "7", 100, 60)])
    pantry = award(admin, "Pantry", 500)
    anonymous().send(Server.report.add_line(pantry.code, expense_of("Hall", "7", 5, 5)))
    expect account_of(admin, pantry).lines.is_empty()
    shown = account_of(admin, choir).lines
    expect shown[0].margin.shared is none and shown[0].room == 60
    admin.send(deciding(choir, 1, :accept(60)))
  })
}

test "no more is accepted than was awarded, and the award can't be cut below that" {
  play(() => {
    admin = signed_in("admin")
    expenses = [expense_of("Hall", "7", 80, 80), expense_of("Printer", "9", 50, 50)]
    choir = reported(admin, "Choir", 100, expenses)
    admin.send(deciding(choir, 1, :accept(80)))
    expect account_of(admin, choir).lines.map(line => line.room) == [80, 20]
    expect admin.send(deciding(choir, 2, :accept(20.01))) fails e
      and e.message == "That's more than the award has left, which is $20.00."
    admin.send(deciding(choir, 2, :accept(20)))

    cut = Edit.of(terms_of("Choir", 100), terms_of("Choir", 99.99))
    expect admin.send(Server.awards.amend(choir.id, cut)) fails e
      and e.message == "The award can't be less than the $100.00 that's been accepted."
  })
}

test "four reviewers race to accept $40 each of a $100 receipt, and exactly two succeed" {
  play(() => {
    simulate(only: [], () => {
      (admin, names) = (signed_in("admin"), ["bo", "cy", "di", "ed"])
      reviewers = names.map(name => invited(name, :reviewer).0)
      grants = names.map(name => reported(admin, name, 500, [expense_of("Hall", "7", 100, 40)]))
      requests = grants.map(grant => deciding(grant, 1, :accept(40)))
      replies = tasks.map_index(names.size, i => reviewers[i].post_call(requests[i]))
      expect replies.count(reply => reply.status() == 200) == 2
      expect grants.sum(grant => report_for(grant).accepted) == 80
    })
  })
}

test "a decision from a screen that's behind doesn't replace a newer one" {
  play(() => {
    admin = signed_in("admin")
    choir = reported(admin, "Choir", 500, [expense_of("Hall", "7", 100, 60)])
    late = deciding(choir, 1, :accept(60))
    admin.send(deciding(choir, 1, :disallow))
    expect admin.send(late) fails e and e.code == "changed_elsewhere"
  })
}

test "an auditor or a grantee can't decide a line, and nobody can decide a draft" {
  play(() => {
    (admin, (auditor, _)) = (signed_in("admin"), invited("al", :auditor))
    choir = reported(admin, "Choir", 500, [expense_of("Hall", "7", 100, 60)])
    expect auditor.send(deciding(choir, 1, :accept(60))) fails e and e.kind is :forbidden
    expect anonymous().send(deciding(choir, 1, :accept(60))) fails e and e.kind is :signed_out

    pantry = award(admin, "Pantry", 500)
    anonymous().send(Server.report.add_line(pantry.code, expense_of("Shop", "1", 5, 5)))
    expect admin.send(deciding(pantry, 1, :accept(5))) fails e and e.kind is :not_found
  })
}
