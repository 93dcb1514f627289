import ./made_up { add_editor, add_page, minute }

// Returns the id of the story that the editor is given, or else "".
fn ask(edit state: State, editor_id: Str, now: Int = 0) -> Text {
  next_task(edit state, editor_id, minute(now)).story_id catch error.Error { status: 409, .. } {
    ""
  }
}

// Each of them reads 100 words a minute.
fn with_editors(ids: [Str]) -> State {
  var state = State {}
  for id in ids { add_editor(edit state, id, 1, [(0, 600)]) }

  state
}

test "editors work on the page that closes first" {
  var state = with_editors(["ann", "bo", "cy", "di"])
  add_page(edit state, "back", 200, [("wes", 1000)])
  add_page(edit state, "front", 100, [("wes", 1000)])
  for id in ["di", "bo", "ann"] { expect ask(edit state, id) == "front0" }
  expect ask(edit state, "cy") == "back0"
}

test "a page that can't be saved doesn't take time from one that can" {
  var state = with_editors(["ann", "bo"])
  add_page(edit state, "big", 22, [("wes", 2000)])
  for id in ["a", "b"] { add_page(edit state, id, 23, [("wes", 1000)]) }
  expect ask(edit state, "ann") == "a0"
}

test "a slow editor takes work from fast ones who haven't asked, if it'll still be on time" {
  for closes in [29, 30] {
    var state = with_editors(["ann", "bo", "cy"])
    add_editor(edit state, "di", 3, [(0, 600)])
    add_page(edit state, "front", closes, [("wes", 1000)])
    expect next_task(edit state, "di", minute(0)).task.is_reading() == (closes == 30)
  }
}

test "spare time goes to a late page, and then to one that has slipped" {
  var state = with_editors(["ann", "bo", "cy", "di"])
  add_page(edit state, "slipped", 1, [("wes", 1000)])
  _ = state.pages.update("slipped", page => page.revise("slipped", minute(1), has_slipped: true))
  add_page(edit state, "late", 2, [("wes", 1000)])
  for id in ["ann", "bo", "cy"] { expect ask(edit state, id, now: 5) == "late0" }
  expect ask(edit state, "di", now: 5) == "slipped0"
}

test "an editor who's back from class loses their old task as they get a new one" {
  var state = with_editors(["bo"])
  add_editor(edit state, "ann", 1, [(0, 15), (60, 90)])
  add_page(edit state, "back", 200, [("wes", 1000)])
  expect ask(edit state, "ann") == "back0"
  add_page(edit state, "front", 100, [("wes", 1000)])
  expect ask(edit state, "ann", now: 60) == "front0"
  expect state.held_tasks().size == 1
}
