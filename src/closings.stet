// Closing a grant, recording that its balance has come back, and reopening it.
import calls { Seen }
import server/backend { Staff, Tx }
import ../share/money { Money }
import ./grant { Closing, Grant }
import ./roles
import ./state { State }

// All that these decisions depend on.
pub data Balance { award: Money, accepted: Money, is_sent: Bool, closing: Closing? }

pub fn balance_of(grant: Grant) -> Balance {
  Balance {
    award: grant.terms.award,
    accepted: grant.accepted,
    is_sent: grant.is_sent(),
    closing: grant.closing,
  }
}

export mutation close(staff: Staff, edit db: State, edit tx: Tx, id: Int, seen: Seen<Balance>) {
  check_balance(db, staff, id, seen)
  db.close_grant(staff, id, tx.now)
}

export mutation set_repaid(
  staff: Staff,
  edit db: State,
  edit tx: Tx,
  id: Int,
  seen: Seen<Balance>,
  is_repaid: Bool,
) {
  check_balance(db, staff, id, seen)
  db.set_repaid(staff, id, is_repaid, tx.now)
}

export mutation reopen(staff: Staff, edit db: State, edit tx: Tx, id: Int, seen: Seen<Balance>) {
  roles.check_at_least(tx.role, :admin)
  check_balance(db, staff, id, seen)
  db.reopen_grant(staff, id, tx.now)
}

fn check_balance(db: State, staff: Staff, id: Int, seen: Seen<Balance>) {
  seen.check_unchanged(balance_of(db.grant(state.staff_desk(staff), id)))
}
