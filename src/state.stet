// What the server saves. Rows are held in memory, and each change is synced to a log on disk before
// the reply is sent.
//
// The tables are private to this module and its parts: access.stet says who may read them,
// bookkeeping.stet and posting.stet change them, and rules.stet has what every change must keep
// true.
part access, bookkeeping, posting, rules

import calls
import server/backend { Staff, User }
import server/members
import server/private_rows { Private }
import server/saved_state
import server/store
import ../share/expense { Expense, Reason, Words }
import ../share/money { Money, dollars }
import ../share/terms { Terms }
import ./codes
import ./grant { Grant, Submission }
import ./line { Decision, Line }
import ./roles { Role }
import ./wording { Wording }

pub type UserName = Text
  where not it.is_blank() and it.char_count() <= 100, "Enter a name of up to 100 characters."

pub type State {
  // By user id. Show these to others, and not email addresses.
  pub names: store.Table<Text, UserName> = store.Table(),
  grants: store.Table<Int, Grant> = store.Table(),  // by the number on the award letter
  last_grant_id: Int = 0,
  grant_codes: store.Table<Int, Private<Text>, store.InMemory, CodeIndexes> = store.Table(),
  lines: store.Table<(Int, Int), Line, store.InMemory, LineIndexes> = store.Table(),
  receipt_totals: store.Table<Text, Money> = store.Table(),  // what's accepted against each receipt
}

pub State is store.Tables

// The owner of the private rows that only reviewers may read.
const reviewers = "reviewers"

data CodeIndexes { fingerprint: store.Index<Text> }

CodeIndexes is store.Indexes<Int, Private<Text>> {
  fn add_keys(edit self, _grant_id: Int, code: Private<Text>) {
    @fingerprint.add_unique(codes.fingerprint(code.read_for_index(@fingerprint)))
  }
}

// A line's key is its grant and its number.
data LineIndexes { receipt: store.Index<Text> }

LineIndexes is store.Indexes<(Int, Int), Line> {
  fn add_keys(edit self, _key: (Int, Int), line: Line) { @receipt.add(line.receipt) }
}

pub const database = saved_state.Database<State>.new()

// Users sign in with an email address that they've shown is theirs. Their session is in a cookie.
pub const store_options: saved_state.Options = saved_state.Options {
  members: members.Options {
    token_transport: :cookie,
    names: :confirmed_emails,
    top_role: Role.admin.rank(),  // so that an admin who leaves can be removed by another
  },
}
