// The server's settings name the chief, so naming a new one is also how an old one is removed.
import settings
import server/members
import server/rules
import server/saved_state { Tx }
import ./access { Role }
import ./accounts
import ./desk
import ./state { database, State }

// Makes the account that CHIEF_NAME names the only chief. If that can't be done, the server goes on
// as it was, unless it has no accounts.
pub fn appoint_chief() {
  has_accounts = not database.members().list(limit: 1).items.is_empty()
  name = settings.text("CHIEF_NAME") else {
    if not has_accounts {
      Log.line("there are no accounts. Set CHIEF_NAME and CHIEF_PASSWORD")
    }

    return
  }

  // A login trims the name too.
  make_only_chief(name.trim()) catch e {
    if not has_accounts {
      fail settings.invalid("CHIEF_NAME and CHIEF_PASSWORD", "the chief can't be added: {e}")
    }

    Log.line("WARNING: CHIEF_NAME and CHIEF_PASSWORD couldn't be applied: {e}")
  }
}

fn make_only_chief(name: Str) {
  // No request is served yet, so the accounts stay as they are until the change.
  named = database.members().any_by_name(name)
  if named is some(chief) and chief.role == Role.chief.rank {
    return database.change(rules.no_caller(), (state, tx) => {
      let_other_chiefs_go(edit state, edit tx, chief.id)
    })
  }

  password = accounts.hash_new_password(name, settings.secret("CHIEF_PASSWORD")?.expose())
  database.change(rules.no_caller(), (state, tx) => {
    id = take_over_account(edit tx, name, password)
    members.set_role(edit tx, id, Role.chief.rank, members.allowed_by_app(), database)
    let_other_chiefs_go(edit state, edit tx, id)
  })
}

// Returns the id of the account with this name, which now opens only to this password. Anyone might
// have signed up under the name, so their sessions end.
fn take_over_account(edit tx: Tx, name: Str, password: members.PasswordHash) -> Text {
  if tx.members.any_by_name(name) is some(member) {
    members.set_password(edit tx, member.id, password, members.allowed_by_app(), database)
    return member.id
  }

  added = members.add_account(edit tx, name, password, database)
  if added.unconfirmed {
    members.confirm_address(edit tx, added.id, name, members.allowed_by_app(), database)
  }

  added.id
}

// They become outsiders, since their account may have been stolen.
fn let_other_chiefs_go(edit state: State, edit tx: Tx, chief_id: Str) {
  claim if succeeds { state.only_takes_back(old state) }
  claim if succeeds {
    state.keeps_stories_of(old state) and state.keeps_closed_pages(old state)
  }

  for member in tx.members.list().items {
    if member.role == Role.chief.rank and member.id != chief_id {
      members.set_role(edit tx, member.id, Role.outsider.rank, members.allowed_by_app(), database)
      desk.remove_editor(edit state, member.id)
    }
  }
}
