// Who may do what. A handler's first parameter names the lowest role that may call it.
import json { Json }
import server/http
import server/members { Member }
import server/verbs
import ./state { State, is_in_sample }

// Each role includes the ones before it. A member's saved role is the position in this list, so
// changing the order would change what existing accounts may do. An admin's may be higher, as
// `rank_of_next_admin` explains.
pub type Role = observer | clerk | supervisor | admin
pub Role is Json

pub fn Role.rank(self) -> Int { Int(self) }

pub fn Role.of_rank(rank: Int) -> Role {
  if rank > Role.admin.rank() { return :admin }
  Role.all.get(rank) else panic("no account's rank is negative")
}

// An admin may remove just those of a lower rank. So each new one is ranked above everyone who is
// there already, and can remove any of them, while none of them can remove the new one.
pub fn rank_of_next_admin(accounts: [Member]) -> Int {
  claim Role.of_rank(result) is :admin
  claim every account in accounts { account.role < result }

  highest = accounts.map(account => account.role).max() else return Role.admin.rank()
  max(highest + 1, Role.admin.rank())
}

pub type Clerk = verbs.HasRole<Text, 1>
pub type Supervisor = verbs.HasRole<Text, 2>
pub type Admin = http.Staff<Text>  // main sets `staff_role` to the admin's.

pub fn may_correct_frozen_box(rank: Int) -> Bool { rank >= Role.supervisor.rank() }

pub fn may_add_later_finding(rank: Int) -> Bool { rank >= Role.supervisor.rank() }

pub fn may_see_boxes(rank: Int) -> Bool { rank >= Role.clerk.rank() }

// An observer sees only the scans that this audit's sample has selected.
pub fn may_see_scan(state: State, rank: Int, audit: Text, batch: Text) -> Bool {
  claim result == (rank >= Role.clerk.rank() or is_in_sample(state.draws, audit, batch))

  rank >= Role.clerk.rank() or state.is_drawn(audit, batch)
}
