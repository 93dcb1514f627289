// The server's settings name the chief, so naming a new one is also how an old one is removed.
import server/members
import server/saved_state { Tx }
import ./access { Role }
import ./desk
import ./state { database, State }

// Does nothing if CHIEF_NAME isn't set, or already has an account.
pub fn appoint_chief() {
  members.add_admin_from_env_with(
    "CHIEF_NAME",
    "CHIEF_PASSWORD",
    database,
    role: Role.chief.rank,
    on_added: (saved_state.Draft { state, tx }, chief) => {
      let_other_chiefs_go(edit state, edit tx, chief.id)
    },
  )
}

// They become outsiders, since their account may have been stolen.
fn let_other_chiefs_go(edit state: State, edit tx: Tx, chief_id: Str) {
  claim if succeeds { state.only_takes_back(old state) }
  claim if succeeds {
    state.only_advances(old state) and state.keeps_closed_pages(old state)
  }

  for member in tx.members.list().items {
    if member.role == Role.chief.rank and member.id != chief_id {
      members.set_role(edit tx, member.id, Role.outsider.rank, members.allowed_by_app(), database)
      desk.remove_editor(edit state, member.id)
    }
  }
}
