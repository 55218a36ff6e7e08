// Who may see what. The tables are private, so every query and mutation gets its rows from here.
part of state

// ## Grantees

// What a grant's code opens, which is only that grant. Only `pass_for` gives one out.
pub check Pass { grant_id: Int }

pub fn State.pass_for(self, code: Str) -> Pass {
  (grant_id, _) = @grant_codes.find(it => it.fingerprint, codes.fingerprint(code))
    else fail calls.not_found(
      "That code doesn't open a report. Check it against your latest letter."
    )

  Pass { grant_id }
}

// A mutation gets its pass from here, and the rules then hold it to that code's report.
pub fn State.use_code(edit self, code: Str) -> Pass {
  pass = @pass_for(code)
  count = @last_code_used.count + 1
  @last_code_used = CodeUse { fingerprint: codes.fingerprint(code), count }
  pass
}

pub fn State.own_grant(self, pass: Pass) -> Grant { @find_grant(pass.grant_id) }

// This goes by keys, since a proof can compare two books' keys, and can't compare their walks.
pub fn State.own_lines(self, pass: Pass) -> List<Line> {
  claim identical(result, @unfiled_lines_at(@lines.keys_in(:under(pass.grant_id))))

  @lines.keys_in(:under(pass.grant_id)).filter_map(key => @lines.get(key)?.unfiled())
}

spec fn State.unfiled_lines_at(self, keys: [(Int, Int)]) -> List<Line> {
  keys.filter_map(key => @lines.row(key)?.unfiled())
}

pub fn State.own_line(self, pass: Pass, number: Int) -> Line { @find_line(pass.grant_id, number) }

// ## The desk

// Someone who has signed in. Only this module can make one, so no export can skip the check.
pub check Desk { pub readonly role: Role }

pub fn desk(user: User) -> Desk { Desk { role: roles.with_rank(user.role) } }

pub fn staff_desk(staff: Staff) -> Desk { desk(User.of_staff(staff)) }

pub fn Desk.may_review(self) -> Bool { @role is not :auditor }

pub fn State.all_grants(self, _desk: Desk) -> List<(Int, Grant)> { @grants.all().to_list() }

pub fn State.grant(self, _desk: Desk, id: Int) -> Grant { @find_grant(id) }

// A draft is the grantee's own business until it's sent, so none of the next three gives one.
pub fn State.sent_lines(self, _desk: Desk, grant_id: Int) -> List<Line> {
  claim every line in result { line.status is not :draft }

  @lines.all().under(grant_id).values().filter(line => line.status is not :draft)
}

pub fn State.claims_on(self, _desk: Desk, receipt: Str) -> List<Line> {
  claim every line in result { line.status is not :draft }
  claim every key: (Int, Int) {
    if @lines.row(key) is some(line) and line.receipt == receipt and line.status is not :draft {
      result.has(line)
    }
  }

  @lines_on(receipt).filter(line => line.status is not :draft)
}

pub fn State.sent_line(self, _desk: Desk, grant_id: Int, number: Int) -> Line {
  claim if succeeds { result.status is not :draft }

  found = @find_line(grant_id, number)
  if found.status is :draft { fail calls.not_found("That line isn't in the report.") }
  found
}

// Refuses a line that has changed since the reviewer saw it.
pub fn State.line_as_seen(self, desk: Desk, seen: calls.Seen<SeenLine>) -> Line {
  line = @sent_line(desk, seen.value.grant_id, seen.value.number)
  seen.check_unchanged(line.seen())
  line
}

// How many wordings a receipt's sent lines have.
pub fn State.wording_count(self, desk: Desk, receipt: Str) -> Int {
  by_wording(@claims_on(desk, receipt)).size
}

pub fn State.are_told_apart(self, _desk: Desk, first: Line, second: Line) -> Bool {
  @told_apart.has(pair_key(first, second))
}

// Such a line stops its grant from being closed.
pub fn State.is_accepted_over_cost(self, _desk: Desk, line: Line) -> Bool {
  line.is_accepted() and @is_over_cost(line.receipt)
}

// Gives the oldest first.
pub fn State.daybook_of(self, _desk: Desk, grant_id: Int) -> List<Entry> {
  reader = private_rows.read_as(everyone_at_the_desk)
  @daybook.all().under(grant_id).values().filter_map(stored => stored.read(reader))
}

// The numbers of a grant's lines that have a staff note.
pub fn State.noted_lines(self, desk: Desk, grant_id: Int) -> List<Int> {
  claim every entry in @daybook_of(desk, grant_id) {
    if entry.event is :note(some(number), _) { result.has(number) }
  }

  @daybook_of(desk, grant_id).filter_map(entry => entry.noted_line())
}

// Whoever has a code can write in the grantee's name, so an auditor isn't shown one.
pub fn State.code_of(self, _staff: Staff, grant_id: Int) -> Text {
  stored = @grant_codes.get(grant_id) else fail calls.not_found("There's no such grant.")
  stored.read(private_rows.read_as(reviewers)) else panic("reviewers own every code")
}

// ## Finding rows

fn State.find_grant(self, id: Int) -> Grant {
  @grants.get(id) else fail calls.not_found("There's no such grant.")
}

fn State.find_line(self, grant_id: Int, number: Int) -> Line {
  found = @lines.get((grant_id, number)) else fail calls.not_found("That line isn't in the report.")
  if found.key() != (grant_id, number) { panic("a line is saved under its own key") }
  found
}
