// Staff notes, and the rest of a grant's daybook.
import server/backend { Staff, Tx }
import ../share/expense { Words }
import ./account
import ./state { Desk, State }

pub data ShownEntry {
  key position: Int,
  author: Text,
  at: Moment,
  text: Text,
  is_note: Bool,
  line: Int?,  // the line that a note is about
}

// Gives the oldest first.
pub fn entries_for(db: State, desk: Desk, grant_id: Int) -> List<ShownEntry> {
  claim every entry in db.daybook_of(desk, grant_id) {
    if entry.event is :note(line, _) { result.any(one => one.line == line) }
  }

  entries = db.daybook_of(desk, grant_id)
  var shown = List<ShownEntry>()
  for position, entry in entries {
    invariant shown.size == position
    invariant every i in 0..position {
      if entries[i].event is :note(line, _) { shown[i].line == line }
    }

    shown.push(ShownEntry {
      position,
      author: if entry.staff_id is some(id) { account.name_of(db, id) } else { "The grantee" },
      at: entry.at,
      text: entry.text(),
      is_note: entry.event is :note(_, _),
      line: if entry.event is :note(line, _) { line } else { none },
    })
  }

  shown
}

export mutation add(staff: Staff, edit db: State, edit tx: Tx, id: Int, line: Int?, words: Words) {
  if line is some(number) { _ = db.sent_line(state.staff_desk(staff), id, number) }

  db.add_note(staff, id, line, words, tx.now)
}
