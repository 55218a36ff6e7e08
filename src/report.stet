// All that a grantee can read and do. Each export takes the code from the award letter, and pays no
// attention to who is signed in.
import calls { Edit, Seen }
import server/backend { Tx, User }
import ../share/expense { Expense, Reason, Words }
import ../share/money { Money }
import ../share/sender { Sender }
import ../share/terms { Terms }
import ./grant { Closing, Invitation, Submission }
import ./line { Line, Message, Status }
import ./state { State }

// A line as its grantee sees it. The desk shows this part too.
pub data OwnLine {
  key number: Int,
  expense: Expense,
  status: Status,
  reason: Reason,
  messages: List<Message>,
  revision: Int,
}

pub data Report {
  terms: Terms,
  submission: Submission?,
  closing: Closing?,
  invitation: Invitation?,
  lines: List<OwnLine>,
  claimed: Money,
  accepted: Money,
}

pub fn own_line(saved: Line) -> OwnLine {
  Line { number, expense, status, reason, messages, revision, .. } = saved
  OwnLine { number, expense, status, reason, messages, revision }
}

export query open(_: User?, db: State, code: Text) -> Report by anyone {
  pass = db.pass_for(code)
  (grant, lines) = (db.own_grant(pass), db.own_lines(pass))
  Report {
    terms: grant.terms,
    submission: grant.submission,
    closing: grant.closing,
    invitation: grant.invitation,
    lines: lines.map(own_line),
    claimed: lines.sum(saved => saved.claimed()),
    accepted: lines.sum(saved => saved.accepted()),
  }
}

export mutation add_line(_: User?, edit db: State, code: Text, expense: Expense) by anyone {
  pass = db.use_code(code)
  db.add_line(pass, expense)
}

export mutation change_line(
  _: User?,
  edit db: State,
  code: Text,
  number: Int,
  change: Edit<Expense>,
) -> Expense by anyone {
  pass = db.use_code(code)
  expense = change.over(db.own_line(pass, number).expense)
  db.redraft_line(pass, number, expense)
  expense
}

export mutation remove_line(_: User?, edit db: State, code: Text, seen: Seen<OwnLine>) by anyone {
  (pass, number) = (db.use_code(code), seen.value.number)
  seen.check_unchanged(own_line(db.own_line(pass, number)))
  db.remove_line(pass, number)
}

// Two volunteers may share a code, so this refuses if the lines aren't those that the sender saw.
export mutation send(
  _: User?,
  edit db: State,
  edit tx: Tx,
  code: Text,
  seen: Seen<List<OwnLine>>,
  sender: Sender,
) by anyone {
  pass = db.use_code(code)
  db.own_grant(pass).check_is_draft()
  seen.check_unchanged(db.own_lines(pass).map(own_line))
  db.send_report(pass, Submission { sender, at: tx.now })
}

// With no `expense`, this withdraws the line.
export mutation answer(
  _: User?,
  edit db: State,
  edit tx: Tx,
  code: Text,
  seen: Seen<OwnLine>,
  expense: Expense?,
  words: Words,
) by anyone {
  (pass, number) = (db.use_code(code), seen.value.number)
  seen.check_unchanged(own_line(db.own_line(pass, number)))
  db.answer(pass, number, expense, words, tx.now)
}
