// All that a grantee can read and do. Each export takes the code from the award letter, and pays no
// attention to who is signed in.
import calls { Edit, Seen }
import server/backend { Tx, User }
import ../share/expense { Expense, Reason, Words }
import ../share/money { Money }
import ../share/sender { Sender }
import ../share/terms { Terms }
import ./grant { Closing, Invitation, Submission }
import ./line { Line, Message, Status }
import ./state { State }

// A line as its grantee sees it. The desk shows this part too.
pub data OwnLine {
  key number: Int,
  expense: Expense,
  status: Status,
  reason: Reason,
  messages: List<Message>,
  revision: Int,
  added_at: Moment?,  // when it was sent, if that was under an invitation
}

pub data Report {
  terms: Terms,
  submission: Submission?,
  closing: Closing?,
  invitation: Invitation?,
  lines: List<OwnLine>,
  claimed: Money,  // which leaves out a sent report's unsent lines
  accepted: Money,
}

pub fn own_line(saved: Line) -> OwnLine {
  Line { number, expense, status, reason, messages, revision, added, .. } = saved
  OwnLine { number, expense, status, reason, messages, revision, added_at: added?.at }
}

export query open(_: User?, db: State, code: Text) -> Report by anyone {
  pass = db.pass_for(code)
  (grant, lines) = (db.own_grant(pass), db.own_lines(pass))
  Report {
    terms: grant.terms,
    submission: grant.submission,
    closing: grant.closing,
    invitation: grant.invitation,
    lines: lines.map(own_line),
    claimed: lines.sum(saved => {
      if grant.is_sent() and saved.status is :draft { 0 } else { saved.claimed() }
    }),
    accepted: lines.sum(saved => saved.accepted()),
  }
}

export mutation add_line(_: User?, edit db: State, code: Text, expense: Expense) by anyone {
  pass = db.use_code(code)
  db.add_line(pass, expense)
}

export mutation change_line(
  _: User?,
  edit db: State,
  code: Text,
  number: Int,
  change: Edit<Expense>,
) -> Expense by anyone {
  pass = db.use_code(code)
  expense = change.over(db.own_line(pass, number).expense)
  db.redraft_line(pass, number, expense)
  expense
}

export mutation remove_line(_: User?, edit db: State, code: Text, seen: Seen<OwnLine>) by anyone {
  (pass, number) = (db.use_code(code), seen.value.number)
  seen.check_unchanged(own_line(db.own_line(pass, number)))
  db.remove_line(pass, number)
}

// Two volunteers may share a code, so this refuses if the lines aren't those that the sender saw.
export mutation send(
  _: User?,
  edit db: State,
  edit tx: Tx,
  code: Text,
  seen: Seen<List<OwnLine>>,
  sender: Sender,
) by anyone {
  pass = db.use_code(code)
  db.own_grant(pass).check_is_draft()
  seen.check_unchanged(db.own_lines(pass).map(own_line))
  db.send_report(pass, Submission { sender, at: tx.now })
}

// All that sending under an invitation depends on. An earlier line may change meanwhile.
pub data NewLines { invitation: Invitation, lines: List<OwnLine> }

// With no new lines, this says that there's nothing to add.
export mutation send_more(
  _: User?,
  edit db: State,
  edit tx: Tx,
  code: Text,
  seen: Seen<NewLines>,
  sender: Sender,
) by anyone {
  pass = db.use_code(code)
  invitation = db.own_grant(pass).open_invitation()
  lines = db.own_lines(pass).map(own_line).filter(line => line.status is :draft)
  seen.check_unchanged(NewLines { invitation, lines })
  db.send_more(pass, sender, tx.now)
}

// With no `expense`, this withdraws the line.
export mutation answer(
  _: User?,
  edit db: State,
  edit tx: Tx,
  code: Text,
  seen: Seen<OwnLine>,
  expense: Expense?,
  words: Words,
) by anyone {
  (pass, number) = (db.use_code(code), seen.value.number)
  seen.check_unchanged(own_line(db.own_line(pass, number)))
  db.answer(pass, number, expense, words, tx.now)
}
