// Random reviews, checked against a plain model that adds up what the grantees are shown.
import calls { Seen }
import server/scenarios { TestClient }
import ../share/expense { Expense }
import ../share/money { Amount, Money }
import ./account { signed_in }
import ./awards { Award }
import ./closings { close_grant }
import ./line { SeenLine, expense_of }
import ./main { play }
import ./matching { Comparison }
import ./report { OwnLine, answer_line, report_for, reported }
import ./review { deciding }

type Three = Int where 0 <= it < 3

// Three suppliers, whose receipts look nothing like each other.
data Claimed { supplier: Three, is_padded: Bool, thirds: Three }

type Move = accept | disallow | correct(Claimed) | link(Three) | unlink | close

fn expense_for(claimed: Claimed) -> Expense {
  cost: Amount = if claimed.is_padded { 150 } else { 100 }
  part = Money.units(3333) * (claimed.thirds + 1)
  expense_of(["Hall", "Printer", "Bakery"][claimed.supplier], "7", cost, part)
}

// Three grants with one line each. `receipt_of` says which receipt each supplier's name stands for.
type Model { grants: List<Award>, receipt_of: Map<Text, Int> = Map(), receipts_made: Int = 0 }

fn Model.line(self, grant: Int) -> OwnLine { copy report_for(@grants[grant]).lines[0] }

fn Model.seen(self, grant: Int) -> SeenLine {
  SeenLine { grant_id: @grants[grant].id, number: 1, revision: @line(grant).revision }
}

fn Model.receipt(self, line: OwnLine) -> Text {
  if @receipt_of.get(line.expense.supplier) is some(made) {
    "{made}"
  } else {
    line.expense.supplier
  }
}

fn Model.lines_sharing(self, line: OwnLine) -> List<OwnLine> {
  [0, 1, 2].map(grant => @line(grant)).filter(other => @receipt(other) == @receipt(line))
}

fn Model.make_one_receipt(edit self, lines: [OwnLine]) {
  @receipts_made += 1
  for line in lines { @receipt_of[line.expense.supplier] = @receipts_made }
}

fn Model.make(edit self, admin: TestClient, which: Int, move: Move) {
  (grant, line) = (copy @grants[which], @line(which))
  if report_for(grant).closing is not none and move is not :link(_) | :unlink { return }

  match move {
    // The room that the desk is offered is exactly what the server allows.
    :accept => {
      room = admin.send(Server.review.account(grant.id)).lines[0].room
      expect admin.send(deciding(grant, 1, :accept(room + 0.01))) fails _
      if room > 0 { admin.send(deciding(grant, 1, :accept(room))) }
    }
    :disallow => admin.send(deciding(grant, 1, :disallow))
    :correct(claimed) => {
      admin.send(deciding(grant, 1, :query, "Why?"))
      answer_line(grant, 1, expense_for(claimed), "So")
    }
    :link(other) => {
      seen = Seen.of(Comparison { first: @seen(which), second: @seen(other), is_told_apart: false })
      admin.send(Server.matching.link(seen)) catch _ { return }
      @make_one_receipt(@lines_sharing(line) + @lines_sharing(@line(other)))
    }
    :unlink => {
      admin.send(Server.matching.unlink(Seen.of(@seen(which)))) catch _ { return }
      @make_one_receipt([line])
    }
    :close => expect (close_grant(admin, grant) fails _) == (line.status is :waiting)
  }
}

fn accepted_on(line: OwnLine) -> Money {
  if line.status is :accepted(amount) { amount } else { 0 }
}

test "whatever the desk does, no receipt is overpaid and every closed grant balances" (
  start: [Claimed; 3],
  moves: [(Three, Move); 10],
) with scenarios {
  set_time_limit(5m)
  play(() => {
    admin = signed_in("admin")
    var model = Model {
      grants: start.map(claimed => reported(admin, "Choir", 90, [expense_for(claimed)])),
    }

    for (which, move) in moves {
      model.make(admin, which, move)
      for i, grant in model.grants {
        line = model.line(i)
        total = model.lines_sharing(line).sum(accepted_on)
        expect accepted_on(line) == 0 or total <= line.expense.cost
        if report_for(grant).closing is some(closing) {
          expect accepted_on(line) + closing.to_return == 90
        }
      }
    }
  })
}
