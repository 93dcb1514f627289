// The routes by which editors say when they can work, and see their pace.
import error
import json { Json }
import time
import server/http { Request, Response }
import server/saved_state { Tx }
import server/verbs { Verbs }
import ./access { AtLeastEditor, AtLeastWriter, Role }
import ./desk
import ./editor { Editor, Shift }
import ./sent_time { SentTime }
import ./state { database }
import ./views { name_of }

pub fn add_routes(edit router: http.Router<Text>) {
  router.read("GET /editors", list)
  router.write("PUT /editors/:name/shifts", set_shifts)
  router.write("DELETE /editors/:name/pace", forget_pace)
}

data EditorView is Json {
  name: Text,
  shifts: List<Shift>,
  seconds_per_1000_words: time.Seconds,
  seconds_per_headline: time.Seconds,
}

fn view(name: Str, editor: Editor) -> EditorView {
  EditorView {
    name,
    shifts: editor.shifts,
    seconds_per_1000_words: editor.estimate(:first_reading, 1000),
    seconds_per_headline: editor.estimate(:headline, 1),
  }
}

data Editors is Json { editors: List<EditorView> }

fn list(_: AtLeastWriter) -> Editors {
  rows = database.state().editors.all().to_list()
  people = database.members()
  Editors { editors: rows.map(((id, editor)) => view(name_of(people, id), editor)) }
}

// Returns the id of the editor who has this name, if the caller may speak for them.
fn editor_named(tx: Tx, name: Str) -> Text {
  member = access.member_named(tx, name)
  access.permit_self_or_chief(tx, member.id)
  if member.role < Role.editor.rank {
    fail error.conflict("That person isn't an editor.", code: "not_an_editor")
  }

  member.id
}

type SentShift = Shift
  where SentTime.of(it.starts_at) is not none and SentTime.of(it.ends_at) is not none,
    "must be in the years 0 to 9999, in UTC"

data NewShifts is Json { shifts: List<SentShift> }

fn set_shifts(by: AtLeastEditor, request: Request, name: Str, new: NewShifts) -> Response {
  database.write(request, by.caller, (state, tx) => {
    id = editor_named(tx, name)
    desk.set_shifts(edit state, id, new.shifts, tx.now)
    http.json_of(200, view(name_of(tx.members, id), state.editor(id)))
  })
}

// A task that was left open over dinner can make an editor look too slow to be given another, and
// then no later measurement would put that right.
fn forget_pace(by: AtLeastEditor, request: Request, name: Str) -> Response {
  database.write(request, by.caller, (state, tx) => {
    _ = state.editors.update(editor_named(tx, name), editor => editor.forget_pace())
    http.empty(204)
  })
}
