// The desk's list of grants, and entering a new one.
import fields
import time
import server/backend { Staff, Tx, User }
import ../share/money { Money }
import ../share/terms { Terms }
import ./state { State }

pub data ListedGrant { id: Int, grantee: Text, purpose: Text, award: Money, report_due: time.Date }

pub ListedGrant is fields.Fields

export query list(user: User, db: State) -> List<ListedGrant> {
  db.all_grants(state.desk(user)).map(((id, grant)) => {
    Terms { grantee, purpose, award, report_due } = grant.terms
    ListedGrant { id, grantee, purpose, award, report_due }
  })
}

export mutation add(staff: Staff, edit db: State, edit tx: Tx, terms: Terms) -> Int {
  db.add_grant(staff, terms, tx.now)
}
