// Who may do what. A handler's first parameter is one of the callers below.
import error
import json { Json }
import server/http
import server/members { Member }
import server/saved_state { Tx }
import server/verbs

const writer_rank = 1
const editor_rank = 2

// A higher rank includes the lower ones. Ranks are saved with the accounts, so don't renumber them.
pub table Role | rank: Int {
  outsider     | 0
  writer       | writer_rank
  editor       | editor_rank
  chief        | 3
}

pub Role is Json

pub fn role_of(rank: Int) -> Role {
  Role.all.first_where(role => role.rank == rank) else panic("only a role's rank is ever saved")
}

pub type AtLeastWriter = verbs.HasRole<Text, writer_rank>
pub type AtLeastEditor = verbs.HasRole<Text, editor_rank>
pub type Chief = http.Staff<Text>

pub fn is_chief(tx: Tx) -> Bool { tx.role >= Role.chief.rank }

// Whether this change has made the member an outsider.
pub fn is_letting_go(tx: Tx, member_id: Str) -> Bool {
  tx.members.new_roles().any(it => it.id == member_id and it.role == Role.outsider.rank)
}

// Fails with 404 if nobody has this name. One that looks like an email address is never confirmed,
// so like any other name it says nothing about who signed up with it.
pub fn member_named(tx: Tx, name: Str) -> Member { error.found(tx.members.any_by_name(name)) }

// Like `member_named`, but also fails with 409 for an outsider.
pub fn staff_named(tx: Tx, name: Str) -> Member {
  member = member_named(tx, name)
  if member.role < Role.writer.rank {
    fail error.conflict("That person isn't on the staff.", code: "not_staff")
  }

  member
}

// Fails with 403 unless the change is being made by this member or by the chief.
pub fn permit_self_or_chief(tx: Tx, member_id: Str) {
  if tx.user_id != member_id and not is_chief(tx) { fail error.forbidden() }
}
