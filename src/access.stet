// Who may do what. Everyone works on one floor, so anyone who's signed in may look at its molds,
// orders and ladles.
import error
import server/http { SignedIn }

// The members library stores a role as its rank.
pub table Role | rank: Int {
  molder       | 0
  crew         | 1
  supervisor   | 2
}

// Every head has at least this rank, and nobody else does.
pub const first_head_rank = Role.supervisor.rank + 1

// The rank for a new supervisor from the server's settings. They outrank everyone else, even an
// earlier head, and so can manage their accounts.
pub fn head_rank(ranks_in_use: [Int]) -> Int {
  claim role_of(result) is :supervisor
  claim every rank in ranks_in_use { result > rank }
  claim every role: Role { result > role.rank }

  max(ranks_in_use.max() else 0, Role.supervisor.rank) + 1
}

pub fn role_of(rank: Int) -> Role {
  if rank >= Role.supervisor.rank { return :supervisor }
  if rank == Role.crew.rank { :crew } else { :molder }
}

claim every role: Role { role_of(role.rank) == role }

pub type Action = report_mold | withdraw_mold | place_order | claim_work | book_others_mold

pub table may(role: Role, action: Action) -> Bool {
  :supervisor | _              => true
  :molder     | :report_mold   => true
  :crew       | :place_order   => true
  :crew       | :claim_work    => true
  _           | :withdraw_mold => true  // Whoever sees that a mold is damaged can stop it.
  _           | _              => false
}

pub fn permit(caller: SignedIn<Text>, action: Action) {
  if not may(role_of(caller.role), action) {
    fail error.forbidden("Your role doesn't allow that.", code: "not_allowed")
  }
}

pub fn permit_report(caller: SignedIn<Text>, crew_id: Str) {
  if not acts_for(caller, crew_id) {
    fail error.forbidden("That's another crew's ladle.", code: "not_your_ladle")
  }
}

pub fn permit_cancel(caller: SignedIn<Text>, crew_id: Str) {
  if not acts_for(caller, crew_id) {
    fail error.forbidden("That's another crew's order.", code: "not_your_tap")
  }
}

// A supervisor can act for any crew, as when it has gone home.
fn acts_for(caller: SignedIn<Text>, crew_id: Str) -> Bool {
  caller.id == crew_id or role_of(caller.role) is :supervisor
}
