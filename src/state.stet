// What the server saves. Rows are held in memory, and each change is synced to a log on disk before
// the reply is sent.
//
// The tables are private to this module and its parts. access.stet says who may read them, and
// rules.stet what every change must keep true. privacy.stet and requests.stet are only proofs, and
// the other parts make the changes.
part access, bookkeeping, filing, matcher, near_matches, posting, privacy, requests, rules, upgrade
part rules/closing, rules/filing, rules/history, rules/invitations, rules/money, rules/near_matches
part rules/reports, rules/upgrade, rules/who_may

import calls
import error
import time
import server/backend { Staff, User }
import server/members
import server/private_rows { Private }
import server/saved_state
import server/store
import ../share/expense { Expense, Reason, Words }
import ../share/money { Money, dollars }
import ../share/sender { Sender }
import ../share/terms { Terms }
import ./closings
import ./codes
import ./daybook { Entry, Event }
import ./grant { FollowUp, Grant, Invitation, Submission }
import ./likeness
import ./likeness { Likeness, Sketch }
import ./line { Addition, Decision, Line, SeenLine }
import ./matching
import ./more_lines
import ./receipt
import ./report
import ./review
import ./roles { Role }
import ./shortfall
import ./wording { Wording }

pub type UserName = Text
  where not it.is_blank() and it.char_count() <= 100, "Enter a name of up to 100 characters."

pub type State {
  // By user id. Show these to others, and not email addresses.
  pub names: store.Table<Text, UserName> = store.Table(),
  grants: store.Table<Int, Grant> = store.Table(),  // by the number on the award letter
  last_grant_id: Int = 0,
  grant_codes: store.Table<Int, Private<Text>, store.InMemory, CodeIndexes> = store.Table(),
  lines: store.Table<(Int, Int), Line, store.InMemory, LineIndexes> = store.Table(),
  receipt_totals: store.Table<Text, Money> = store.Table(),  // what's accepted against each receipt

  // What reviewers have ruled: the receipt that each matched wording is on, and the pairs of
  // wordings that only look alike. `links` is the name that matches are saved under.
  links: store.Table<Text, Text> = store.Table(),
  told_apart: store.Table<(Text, Text), Bool> = store.Table(),
  has_dated_keys: Bool = false,  // true once upgrade.stet has refiled what was saved before

  daybook: store.Table<(Int, Int), Private<Entry>> = store.Table(),  // by grant and position

  // A rule can't see a request, so this is how it learns which code a change was made with.
  last_code_used: CodeUse = CodeUse {},
}

// `count` goes up with each use, so that a change can't pass off an earlier one's code as its own.
data CodeUse { fingerprint: Text = "", count: Int = 0 }

pub State is store.Tables

// The owners of the private rows.
const reviewers = "reviewers"
const everyone_at_the_desk = "desk"

data CodeIndexes { fingerprint: store.Index<Text> }

CodeIndexes is store.Indexes<Int, Private<Text>> {
  fn add_keys(edit self, _grant_id: Int, code: Private<Text>) {
    @fingerprint.add_unique(codes.fingerprint(code.read_for_index(@fingerprint)))
  }
}

// A line's key is its grant and its number.
data LineIndexes {
  receipt: store.Index<Text>,
  cost_and_stem: store.Index<(Int, Text)>,
  bare_number: store.Index<Text>,
}

LineIndexes is store.Indexes<(Int, Int), Line> {
  fn add_keys(edit self, _key: (Int, Int), line: Line) {
    @receipt.add(line.receipt)
    @cost_and_stem.add(likeness.cost_and_stem(line.expense))
    @bare_number.add(likeness.bare_number(line.expense))
  }
}

pub const database = saved_state.Database<State>.new()

// Users sign in with an email address that they've shown is theirs. Their session is in a cookie.
pub const store_options: saved_state.Options = saved_state.Options {
  members: members.Options {
    token_transport: :cookie,
    names: :confirmed_emails,
    top_role: Role.admin.rank(),  // so that an admin who leaves can be removed by another
  },
}
