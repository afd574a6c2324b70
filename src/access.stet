// Who's who, and who may do what. A handler's first parameter names the lowest role that may call
// it.
import error
import json { Json }
import server/http
import server/saved_state { Tx }
import server/verbs
import ./state { State, is_in_sample }

// Each role includes the ones before it. A member's saved role is the position in this list, so
// changing the order would change what existing accounts may do. An admin's may be higher, as
// `rank_of_next_admin` in accounts.stet explains.
pub type Role = observer | clerk | supervisor | admin
pub Role is Json

pub fn Role.rank(self) -> Int { Int(self) }

pub fn Role.of_rank(rank: Int) -> Role {
  if rank > Role.admin.rank() { return :admin }
  Role.all.get(rank) else panic("no account's rank is negative")
}

// A number in a type can't come from a call of `rank`, so the claim ties these to their roles.
const clerk_rank = 1
const supervisor_rank = 2
claim clerk_rank == Role.clerk.rank() and supervisor_rank == Role.supervisor.rank()

pub type Clerk = verbs.HasRole<Text, clerk_rank>
pub type Supervisor = verbs.HasRole<Text, supervisor_rank>
pub type Admin = http.Staff<Text>  // main sets `staff_role` to the admin's.

pub fn caller_name(tx: Tx) -> Text { error.found(tx.members.get(tx.user_id)).name }

pub fn may_correct_frozen_box(rank: Int) -> Bool { rank >= Role.supervisor.rank() }

pub fn may_add_later_finding(rank: Int) -> Bool { rank >= Role.supervisor.rank() }

pub fn may_see_boxes(rank: Int) -> Bool { rank >= Role.clerk.rank() }

// An observer sees only the scans that this audit's sample has selected.
pub fn may_see_scan(state: State, rank: Int, audit: Text, batch: Text) -> Bool {
  claim result == (rank >= Role.clerk.rank() or is_in_sample(state.draws, audit, batch))

  rank >= Role.clerk.rank() or state.is_drawn(audit, batch)
}
