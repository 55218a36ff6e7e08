// Deciding a report's lines.
import calls { Seen }
import server/backend { Staff, Tx, User }
import ../share/expense { Reason }
import ./line { Decision }
import ./state { State }

// Which line a reviewer was looking at, and at which step.
pub data SeenLine { grant_id: Int, number: Int, revision: Int }

export mutation decide(
  staff: Staff,
  edit db: State,
  edit tx: Tx,
  seen: Seen<SeenLine>,
  decision: Decision,
  words: Reason,
) {
  SeenLine { grant_id, number, .. } = seen.value
  current = db.sent_line(state.desk(User.of_staff(staff)), grant_id, number)
  seen.check_unchanged(SeenLine { grant_id, number, revision: current.revision })
  db.decide(staff, grant_id, number, decision, words, tx.now)
}
