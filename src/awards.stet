// The desk's list of grants, and entering or correcting an award.
import calls { Edit }
import fields
import time
import server/backend { After, Staff, Tx, User }
import ../share/money { Money }
import ../share/terms { Terms }
import ./codes
import ./state { State }

pub data ListedGrant { id: Int, grantee: Text, purpose: Text, award: Money, report_due: time.Date }

pub ListedGrant is fields.Fields

export query list(user: User, db: State) -> List<ListedGrant> {
  db.all_grants(state.desk(user)).map(((id, grant)) => {
    Terms { grantee, purpose, award, report_due } = grant.terms
    ListedGrant { id, grantee, purpose, award, report_due }
  })
}

// A transaction can't draw random numbers, so the code is drawn first and `save` is the
// transaction.
export mutation add(_: Staff, terms: Terms) -> After<NewAward, Int> {
  After(NewAward { terms, code: codes.random() })
}

data NewAward { terms: Terms, code: Text }

NewAward is backend.Change {
  fn save(self, staff: Staff, edit db: State, edit tx: Tx) -> Int {
    db.add_grant(staff, @terms, @code, tx.now)
  }
}

export mutation amend(
  staff: Staff,
  edit db: State,
  edit tx: Tx,
  id: Int,
  change: Edit<Terms>,
) -> Terms {
  terms = change.over(db.grant(state.desk(User.of_staff(staff)), id).terms)
  db.set_terms(staff, id, terms, tx.now)
  terms
}
