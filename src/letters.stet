// The award letter, which carries the grantee's code.
import calls { Seen }
import server/backend { After, Staff, Tx }
import ../share/terms { Terms }
import ./codes
import ./state { State }

pub data Letter { terms: Terms, awarded_at: Moment, code: Text }

export query letter(staff: Staff, db: State, id: Int) -> Letter {
  grant = db.grant(state.staff_desk(staff), id)
  Letter { terms: grant.terms, awarded_at: grant.awarded_at, code: db.code_of(staff, id) }
}

// For a letter that has gone astray. It takes the code that was shown, so that two people who both
// press the button don't cancel the letter that the first has just printed.
export mutation replace_code(_: Staff, id: Int, seen: Seen<Text>) -> After<NewCode, ()> {
  After(NewCode { id, seen, code: codes.random() })
}

data NewCode { id: Int, seen: Seen<Text>, code: Text }

NewCode is backend.Change {
  fn save(self, staff: Staff, edit db: State, edit tx: Tx) {
    @seen.check_unchanged(db.code_of(staff, @id))
    db.replace_code(staff, @id, @code, tx.now)
  }
}
