// Who may do what. Every member may read the species, areas, cameras and visits.
import error
import json { Json }
import server/saved_state { Tx }

// server/members stores a role as its rank, so these numbers mustn't change.
pub table Role | rank: Int {
  volunteer    | 0
  uploader     | 1
  expert       | 2
  ranger       | 3
  admin        | 4
  head_admin   | 5
}

pub Role is Json

pub type Action =
  | manage_members
  | manage_sites
  | delete_visits
  | edit_species
  | upload_frames
  | vote
  | check_field
  | list_species
  | decide
  | see_records

// A higher rank doesn't include the lower ones' work.
pub table may(role: Role, action: Action) -> Bool {
  :head_admin or :admin            | :manage_members or :manage_sites => true
  :head_admin or :admin            | :delete_visits                   => true
  :head_admin or :admin or :expert | :edit_species                    => true
  :head_admin or :admin or :ranger or :uploader | :upload_frames      => true
  :head_admin or :admin or :ranger or :expert or :volunteer | :vote   => true
  :ranger                          | :check_field                     => true
  :expert                          | :list_species or :decide         => true
  :head_admin or :admin or :ranger or :expert | :see_records          => true
  _                                | _                                => false
}

claim every action: Action { may(:head_admin, action) == may(:admin, action) }

pub fn role_of(rank: Int) -> Role {
  claim result.rank == rank

  Role.all.first_where(role => role.rank == rank) else panic("only a Role's rank is ever stored")
}

// The rank that the member who is making this change has now. `tx.role` is only the one that they
// signed in with, so it's used just for a change that's no member's.
pub fn rank_in(tx: Tx) -> Int { tx.members.get(tx.user_id)?.role else tx.role }

pub fn permit(tx: Tx, action: Action) {
  claim succeeds == may(role_of(rank_in(tx)), action)

  permit_rank(rank_in(tx), action)
}

// For a read, pass the rank that reading.stet gives.
pub fn permit_rank(rank: Int, action: Action) {
  claim succeeds == may(role_of(rank), action)

  if not may(role_of(rank), action) {
    fail error.forbidden("Your role doesn't allow that.", code: "wrong_role")
  }
}
