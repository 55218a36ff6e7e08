// Entering an award, and correcting one.
import calls { Edit }
import time
import server/backend { After, Staff, Tx }
import ../share/money { Money }
import ../share/terms { Terms }
import ./codes
import ./state { State }

// A transaction can't draw random numbers, so the code is drawn first and `save` is the
// transaction.
export mutation add(_: Staff, terms: Terms) -> After<NewAward, Int> {
  After(NewAward { terms, code: codes.random() })
}

data NewAward { terms: Terms, code: Text }

NewAward is backend.Change {
  fn save(self, staff: Staff, edit db: State, edit tx: Tx) -> Int {
    db.add_grant(staff, @terms, @code, tx.now)
  }
}

export mutation amend(
  staff: Staff,
  edit db: State,
  edit tx: Tx,
  id: Int,
  change: Edit<Terms>,
) -> Terms {
  terms = change.over(db.grant(state.staff_desk(staff), id).terms)
  db.set_terms(staff, id, terms, tx.now)
  terms
}
