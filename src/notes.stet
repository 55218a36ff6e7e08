// Staff notes, and the rest of a grant's daybook.
import server/backend { Staff, Tx }
import ../share/expense { Words }
import ./account
import ./daybook { Entry }
import ./state { State }

pub data ShownEntry {
  key position: Int,
  author: Text,
  at: Moment,
  text: Text,
  is_note: Bool,
  line: Int?,  // the line that a note is about
}

// Writes out a daybook, with its authors' names.
pub fn shown_entries(db: State, entries: [Entry]) -> List<ShownEntry> {
  List.filled_by(entries.size, position => {
    entry = entries[position]
    ShownEntry {
      position,
      author: if entry.staff_id is some(id) { account.name_of(db, id) } else { "The grantee" },
      at: entry.at,
      text: entry.text(),
      is_note: entry.event is :note(_, _),
      line: entry.noted_line(),
    }
  })
}

export mutation add(staff: Staff, edit db: State, edit tx: Tx, id: Int, line: Int?, words: Words) {
  if line is some(number) { _ = db.sent_line(state.staff_desk(staff), id, number) }

  db.add_note(staff, id, line, words, tx.now)
}
