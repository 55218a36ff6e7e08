// Every change to the book is made here.
part of state

// ## Awards

pub fn State.add_grant(edit self, staff: Staff, terms: Terms, code: Text, now: Moment) -> Int {
  @last_grant_id += 1
  id = @last_grant_id
  @grants.insert(id, Grant { terms, awarded_at: now })
  @set_code(staff, id, code)
  id
}

pub fn State.set_terms(edit self, _staff: Staff, id: Int, terms: Terms) {
  @grants.put(id, Grant { ..@find_grant(id), terms })
}

// The grant's old code stops working.
pub fn State.set_code(edit self, _staff: Staff, id: Int, code: Text) {
  _ = @find_grant(id)
  @grant_codes.put(id, Private(reviewers, code))
}
