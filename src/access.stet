// Who may see what. The tables are private, so every query and mutation gets its rows from here.
part of state

// ## The desk

// Someone who has signed in. Only this module can make one, so no export can skip the check.
pub check Desk { pub readonly role: Role }

pub fn desk(user: User) -> Desk { Desk { role: roles.with_rank(user.role) } }

pub fn Desk.may_review(self) -> Bool { @role is not :auditor }

pub fn State.all_grants(self, _desk: Desk) -> List<(Int, Grant)> { @grants.all().to_list() }

pub fn State.grant(self, _desk: Desk, id: Int) -> Grant { @find_grant(id) }

// Whoever has a code can write in the grantee's name, so an auditor isn't shown one.
pub fn State.code_of(self, _staff: Staff, grant_id: Int) -> Text {
  stored = @grant_codes.get(grant_id) else fail calls.not_found("There's no such grant.")
  stored.read(private_rows.read_as(reviewers)) else panic("reviewers own every code")
}

fn State.find_grant(self, id: Int) -> Grant {
  @grants.get(id) else fail calls.not_found("There's no such grant.")
}
