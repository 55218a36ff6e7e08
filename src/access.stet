// Who may see what. The tables are private, so every query and mutation gets its rows from here.
part of state

// ## The desk

// Someone who has signed in. Only this module can make one, so no export can skip the check.
pub check Desk { pub readonly role: Role }

pub fn desk(user: User) -> Desk { Desk { role: roles.with_rank(user.role) } }

pub fn Desk.may_review(self) -> Bool { @role is not :auditor }

pub fn State.all_grants(self, _desk: Desk) -> List<(Int, Grant)> { @grants.all().to_list() }
