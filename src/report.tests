import calls { ExportCall }
import server/scenarios { TestClient, anonymous, kill, start }
import ../share/money { Amount }
import ./account { signed_in }
import ./awards { Award, award }
import ./letters
import ./line { expense_of }
import ./main { play }
import ./review { deciding }

with scenarios

pub fn report_for(grant: Award) -> Report { anonymous().send(Server.report.open(grant.code)) }

pub fn add(grant: Award, expense: Expense) {
  anonymous().send(Server.report.add_line(grant.code, expense))
}

pub fn send_lines(grant: Award, lines: List<OwnLine>) {
  sender = Sender { name: "Di", contact: "di@example.com" }
  anonymous().send(Server.report.send(grant.code, Seen.of(lines), sender))
}

// The call that sends the new lines, under the invitation, as they both are now.
pub fn sending_more(grant: Award) -> ExportCall<()> {
  report = report_for(grant)
  invitation = report.invitation else panic("no invitation is open")
  seen = NewLines { invitation, lines: report.lines.filter(line => line.status is :draft) }
  Server.report.send_more(grant.code, Seen.of(seen), Sender { name: "Eve", contact: "555-0199" })
}

pub fn answer_line(grant: Award, number: Int, expense: Expense?, words: Words) {
  seen = Seen.of(report_for(grant).lines[number - 1])
  anonymous().send(Server.report.answer(grant.code, seen, expense, words))
}

// Makes an award, and has its grantee send a report of these expenses.
pub fn reported(reviewer: TestClient, grantee: Str, amount: Amount, expenses: [Expense]) -> Award {
  grant = award(reviewer, grantee, amount)
  for expense in expenses { add(grant, expense) }
  send_lines(grant, report_for(grant).lines)
  grant
}

test "a code opens its own report, until it's replaced" {
  play(() => {
    admin = signed_in("admin")
    choir = reported(admin, "Choir", 500, [expense_of("Hall", "7", 100, 60)])
    pantry = award(admin, "Pantry", 900)
    expect report_for(choir).terms.grantee == "Choir" and report_for(choir).claimed == 60
    expect report_for(pantry).terms.grantee == "Pantry" and report_for(pantry).lines.is_empty()

    admin.send(Server.letters.replace_code(choir.id, Seen.of(choir.code)))
    for code in ["", "1", choir.code] {
      expect anonymous().send(Server.report.open(code)) fails e and e.kind is :not_found
    }

    new_code = admin.send(Server.letters.letter(choir.id)).code
    expect anonymous().send(Server.report.open(new_code.lower_ascii())).claimed == 60
  })
}

test "a code can't change another report's line" {
  play(() => {
    admin = signed_in("admin")
    (choir, pantry) = (award(admin, "Choir", 500), award(admin, "Pantry", 900))
    add(choir, expense_of("Hall", "7", 100, 60))
    removal = Server.report.remove_line(pantry.code, Seen.of(report_for(choir).lines[0]))
    expect anonymous().send(removal) fails e and e.kind is :not_found
    expect report_for(choir).lines.size == 1
  })
}

test "a sent report can't be added to, changed, cut or sent again" {
  play(() => {
    hall = expense_of("Hall", "7", 100, 60)
    choir = reported(signed_in("admin"), "Choir", 500, [hall])
    lines = report_for(choir).lines
    change =
      Server.report.change_line(choir.code, 1, Edit.of(hall, expense_of("Hall", "7", 100, 99)))
    refusal = "This report has been sent, so only a line that's queried can be changed."
    with_advice = "{refusal} If you've left something out, ask the foundation."
    expect add(choir, hall) fails e and e.message == with_advice
    expect anonymous().send(change) fails e and e.message == with_advice
    expect anonymous().send(Server.report.remove_line(choir.code, Seen.of(lines[0]))) fails e
      and e.message == with_advice
    expect send_lines(choir, lines) fails e and e.message == refusal
  })
}

test "a report isn't sent with a line that its sender hasn't seen" {
  play(() => {
    choir = award(signed_in("admin"), "Choir", 500)
    seen = report_for(choir).lines
    add(choir, expense_of("Hall", "7", 100, 60))
    expect send_lines(choir, seen) fails e and e.code == "changed_elsewhere"
  })
}

test "a line is added once, even if it's sent again after the server is killed" {
  play(() => {
    choir = award(signed_in("admin"), "Choir", 500)
    same_call = anonymous().with_header("idempotency-key", "4c1f9b0e-7d52-4a36-9e18-b3a5d0c7f264")
    same_call.send(Server.report.add_line(choir.code, expense_of("Hall", "7", 100, 60)))
    kill()
    start([])
    same_call.send(Server.report.add_line(choir.code, expense_of("Hall", "7", 100, 60)))
    expect report_for(choir).lines.size == 1
  })
}

test "a report takes 300 lines, and no more" {
  set_time_limit(120s)
  play(() => {
    choir = award(signed_in("admin"), "Choir", 500)
    for number in 1..=300 { add(choir, expense_of("Hall", "{number}", 1, 1)) }
    expect add(choir, expense_of("Hall", "301", 1, 1)) fails e and e.message.contains("up to 300")
    send_lines(choir, report_for(choir).lines)
    expect report_for(choir).claimed == 300
  })
}

test "only a queried line can be answered, and only once" {
  play(() => {
    (admin, hall) = (signed_in("admin"), expense_of("Hall", "7", 100, 20))
    choir = reported(admin, "Choir", 500, [hall, hall, hall, hall])
    admin.send(deciding(choir, 1, :query, "Which evening?"))
    admin.send(deciding(choir, 2, :accept(20)))
    admin.send(deciding(choir, 3, :disallow))
    answer_line(choir, 1, expense_of("Hall", "7", 100, 25), "The 4th")

    for number in 1..=4 {
      expect answer_line(
        choir,
        number,
        each(none, some(expense_of("Hall", "7", 100, 99))),
        "Oh",
      ) fails e and e.message == "There's no open question about this line, so it can't be changed."
    }

    expect report_for(choir).claimed == 85
  })
}

test "a corrected line is filed under its new receipt" {
  play(() => {
    admin = signed_in("admin")
    choir = reported(admin, "Choir", 500, [expense_of("Hall", "7", 100, 100)])
    pantry = reported(admin, "Pantry", 500, [expense_of("Florist", "31", 40, 40)])
    admin.send(deciding(choir, 1, :accept(100)))
    admin.send(deciding(pantry, 1, :query, "Was this for the hall?"))
    answer_line(pantry, 1, expense_of("Hall", "7", 100, 40), "It was")
    expect admin.send(deciding(pantry, 1, :accept(40))) fails e and e.code == "over_cost"
  })
}

test "a reviewer can't accept a line that was corrected after they saw it" {
  play(() => {
    admin = signed_in("admin")
    choir = reported(admin, "Choir", 500, [expense_of("Hall", "7", 100, 60)])
    admin.send(deciding(choir, 1, :query, "Which evening?"))
    late = deciding(choir, 1, :accept(60))
    answer_line(choir, 1, expense_of("Casino", "7", 100, 60), "Here")
    expect admin.send(late) fails e and e.code == "changed_elsewhere"
  })
}
