// Inviting more lines on a sent report, and withdrawing that. The grantee's side is in report.stet.
import calls { Seen }
import time
import server/backend { Staff, Tx }
import ../share/expense { Words }
import ./grant { Invitation }
import ./state { State }

export mutation invite(
  staff: Staff,
  edit db: State,
  edit tx: Tx,
  id: Int,
  words: Words,
  due: time.Date,
) {
  db.invite_lines(staff, id, words, due, tx.now)
}

export mutation withdraw(
  staff: Staff,
  edit db: State,
  edit tx: Tx,
  id: Int,
  seen: Seen<Invitation>,
) {
  seen.check_unchanged(db.grant(state.staff_desk(staff), id).open_invitation())
  db.withdraw_invitation(staff, id, tx.now)
}
