// Finds the member whom a request names, as an owner, as a broker or for a reset.
import error
import server/members
import server/saved_state { Tx }
import ./state { Person, authority_role }

// Finds whoever logs in by this name. No name is verified, even if it looks like an email address.
fn member_named(tx: Tx, name: Str) -> members.Member {
  tx.members.any_by_name(name)
    else fail error.new(422, "Nobody has signed up by that name.", code: "unknown_member")
}

fn person_of(member: members.Member) -> Person { Person { id: member.id, name: member.name } }

pub fn person_named(tx: Tx, name: Str) -> Person { person_of(member_named(tx, name)) }

// The authority approves sales, so it can't be given an account.
pub fn owner_named(tx: Tx, name: Str) -> Person {
  member = member_named(tx, name)
  if member.role >= authority_role {
    fail error.new(422, "An authority can't own an account.", code: "owner_is_authority")
  }

  person_of(member)
}
