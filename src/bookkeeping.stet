// Every change to the book is made here.
part of state

// ## Awards

pub fn State.add_grant(edit self, _staff: Staff, terms: Terms, now: Moment) -> Int {
  @last_grant_id += 1
  @grants.insert(@last_grant_id, Grant { terms, awarded_at: now })
  @last_grant_id
}
