// These tests break each rule in `State.rules` on purpose. The routes never do, so nothing else
// would notice if a rule were weakened or removed.
import ./access { Role }
import ./editor { Shift }
import ./made_up { headline_for }
import ./story { Coauthors, Line, WordCount }

const start = Moment.epoch()

fn on_shift_for(length: Duration) -> Editor {
  var editor = Editor()
  editor.set_shifts([Shift { starts_at: start, ends_at: start + length }])
  editor
}

fn page_with(story_id: Str) -> Page {
  var page = Page("Front", start + 2h)
  page.add(Story(story_id, "Dean quits", "wes", 500))
  page
}

fn give(edit state: State, task: Task, editor_id: Str, editor: Editor) {
  expect state.change_story("dean", it => it.give(task, editor_id, editor, start))
}

// One page is closed. On the other, Bo has written the headline and Ann has the first reading.
fn night() -> State {
  var state = State {}, closed = Page("Ads", start)
  closed.close(start)
  state.pages.put("ads", closed)
  state.pages.put("front", page_with("dean"))
  state.manuscripts.put("dean", Manuscript { page_id: "front", text: "word" })
  for id in ["ann", "bo"] { state.editors.put(id, on_shift_for(1h)) }
  give(edit state, :headline, "bo", on_shift_for(1h))
  _ = state.change_story("dean", it => it.finish(:headline, "bo", "Dean out", start))
  give(edit state, :first_reading, "ann", on_shift_for(1h))
  state
}

// Returns the name of the rule that this edit breaks, or its message, or "" if there's none.
fn broken_by(user_id: Str, role: Role, make_edit: fn(edit State)) -> Text {
  before = night()
  var after = copy before, tx = saved_state.fake_tx(user_id, start, role.rank)
  make_edit(edit after)
  saved_state.run_rules(before, after, edit tx)
  if tx.broken_rule is some(broken) { "{broken.text()}" } else { "" }
}

test "not even the chief changes a closed page, or undoes finished work" {
  expect broken_by("chief", :chief, it => it.pages.remove("ads")) == "a closed page never changes"
  expect broken_by("chief", :chief, it => it.pages.put("front", page_with("dean")))
    == "finished work is never undone"
  expect broken_by("chief", :chief, it => it.pages.put("front", page_with("other"))) == ""
}

// Returns the rule that's broken by swapping a finished story for one that differs in these ways.
fn broken_by_redoing(author: Str, words: Int, readers: [Str], headline: Line) -> Text {
  var before = State {}, tx = saved_state.fake_tx("chief", start, Role.chief.rank)
  before.pages.put("front", finished_page("wes", 500, ["ann", "bo"], "Dean out"))
  var after = copy before
  after.pages.put("front", finished_page(author, words, readers, headline))
  saved_state.run_rules(before, after, edit tx)
  if tx.broken_rule is some(broken) { "{broken.text()}" } else { "" }
}

fn finished_page(author: Str, words: Int, readers: [Str], headline: Line) -> Page {
  var story = Story("dean", "Dean quits", author, WordCount(words))
  for position, task in Task.all {
    editor_id = readers.get(position) else "cy"
    expect story.give(task, editor_id, on_shift_for(1h), start)
    _ = story.finish(task, editor_id, headline_for(task, headline), start)
  }

  var page = Page("Front", start + 2h)
  page.add(story)
  page
}

test "nobody rewrites who wrote or read a story, its length or its headline" {
  rule = "finished work is never undone"
  expect broken_by_redoing("wes", 500, ["ann", "bo"], "Dean out") == ""
  expect broken_by_redoing("val", 500, ["ann", "bo"], "Dean out") == rule
  expect broken_by_redoing("wes", 501, ["ann", "bo"], "Dean out") == rule
  expect broken_by_redoing("wes", 500, ["di", "bo"], "Dean out") == rule
  expect broken_by_redoing("wes", 500, ["ann", "di"], "Dean out") == rule
  expect broken_by_redoing("wes", 500, ["ann", "bo", "di"], "Dean out") == rule
  expect broken_by_redoing("wes", 500, ["ann", "bo"], "Dean in") == rule
}

test "not even its author changes a story's text" {
  redraft = Manuscript { page_id: "front", text: "other words" }
  expect broken_by("wes", :writer, it => it.manuscripts.put("dean", redraft))
    == "a story's text never changes once it's filed"
  expect broken_by("wes", :writer, it => it.withdraw("dean")) == ""
}

test "only the chief lists an expected story, whose text then comes once" {
  vote = Story.expected("vote", "Vote", "wes", 500, start)
  expect broken_by("wes", :editor, it => it.add_story("front", vote, none))
    == "only the chief lists an expected story"
  expect broken_by("chief", :chief, it => it.add_story("front", vote, none)) == ""

  var listed = night()
  listed.add_story("front", vote, none)
  var filed = copy listed
  filed.file_expected("vote", "two words", 2)
  expect listed.text_of("vote") is none and filed.text_of("vote") == "two words"

  var tx = saved_state.fake_tx("wes", start, Role.writer.rank)
  saved_state.run_rules(listed, filed, edit tx)
  expect tx.broken_rule is none
  saved_state.run_rules(filed, listed, edit tx)
  expect tx.broken_rule is not none
}

test "only its author or the chief changes a story's co-authors" {
  var before = night()
  before.change_story("dean", it => it.set_coauthors(["wyn", "val"]))
  var after = copy before
  ids = each<Coauthors>([], ["val", "wyn"], ["wyn", "val", "uma"])
  after.change_story("dean", it => it.set_coauthors(ids))

  for (user_id, role) in [
    ("wes", Role.writer),
    ("wyn", Role.writer),
    ("ann", Role.editor),
    ("chief", Role.chief),
  ] {
    var tx = saved_state.fake_tx(user_id, start, role.rank)
    saved_state.run_rules(before, after, edit tx)
    expect (tx.broken_rule is none) == (user_id is "wes" | "chief")
  }
}

test "an editor has one task at a time" {
  expect broken_by("bo", :editor, it => give(edit it, :second_reading, "bo", on_shift_for(1h)))
    == ""
  expect broken_by("chief", :chief, state => {
    var page = page_with("other")
    _ = page.change_story(0, it => it.give(:headline, "ann", on_shift_for(1h), start))
    state.pages.put("back", page)
  }) == "an editor has one task at a time"
}

test "a task has to fit in the shift that's saved" {
  rule = "a task fits in its editor's shift"
  expect broken_by("cy", :editor, it => give(edit it, :second_reading, "cy", on_shift_for(1h)))
    == rule
  expect broken_by("ann", :editor, it => it.editors.put("ann", on_shift_for(9m))) == rule
  expect broken_by("ann", :editor, it => it.editors.put("ann", on_shift_for(10m))) == ""
}

test "only the chief decides about pages, or speaks for another editor" {
  for role in [Role.editor, Role.chief] {
    for broken in [
      broken_by("ann", role, it => it.pages.remove("front")),
      broken_by("ann", role, it => it.pages.put("back", page_with("other"))),
      broken_by(
        "ann",
        role,
        it => _ = it.pages.update("front", page => page.revise(page.name, page.closes_at, true)),
      ),
      broken_by("ann", role, it => it.editors.remove("bo")),
    ] {
      expect broken.is_empty() == (role is :chief)
    }
  }
}

test "there are at most 100 editors" {
  expect broken_by("chief", :chief, it => for i in 0..98 { it.editors.put("{i}", Editor()) }) == ""
  expect broken_by("chief", :chief, it => for i in 0..99 { it.editors.put("{i}", Editor()) })
    == "The desk already has 100 editors."
}
