// The stored data, and the rules that every change to it has to follow.
part valid_state

import error
import server/saved_state { Tx }
import server/store
import ./access
import ./editor { Editor }
import ./page { Page }
import ./story { lasts_for_shift, Story, WordCount }
import ./task { Hold, Progress, Task }

const max_editors = 100
const max_open_pages = 64

// Closed pages pile up from one night to the next, so they're indexed apart from the open ones.
pub data PageIndexes { open: store.Index<Moment>, closed: store.Index<Moment> }

pub PageIndexes is store.Indexes<Text, Page> {
  fn add_keys(edit self, _id: Text, page: Page) {
    if page.is_closed() { @closed.add(page.closes_at) } else { @open.add(page.closes_at) }
  }
}

// It has no text while its story is expected.
pub data Manuscript { page_id: Text, text: Text? }

// The shift that a task was planned for, and how many were to follow it there. That count is left
// at 0 when all the copy is in, since the tasks then go by their pages.
pub data Placement { editor: Text, shift_ends_at: Moment, followers: Size = 0 }

pub type State {
  pub pages: store.Table<Text, Page, store.InMemory, PageIndexes> = store.Table(),
  pub manuscripts: store.Table<Text, Manuscript> = store.Table(),       // by story id
  pub editors: store.Table<Text, Editor> = store.Table(),               // by member id
  pub last_plan: store.Table<(Text, Text), Placement> = store.Table(),  // by story id and task
}

pub State is store.Tables

pub const database = saved_state.Database<State>.new()

// A copy of the page that a story is on, and the story's position there.
pub data Located { page_id: Text, page: Page, position: Size }

pub fn Located.story(self) -> Story { @page.stories[@position] }

// Fails with 404 if there's no such story.
pub fn State.locate(self, story_id: Str) -> Located {
  claim if succeeds {
    @manuscripts.row(story_id)?.page_id == result.page_id
      and @pages.row(result.page_id) == result.page
      and result.position < result.page.stories.size
      and result.page.stories[result.position].id == story_id
      and @story(story_id) == result.page.stories[result.position]
  }

  page_id = error.found(@manuscripts.read(story_id, it => it.page_id))
  page = @pages.get(page_id) else panic("a manuscript is removed with its page")
  position = page.find_story(story_id) else panic("a manuscript is removed with its story")
  Located { page_id, page, position }
}

pub fn State.change_story<R: Owned, E>(
  edit self,
  id: Str,
  change: fn(edit Story) -> R fails E,
) -> R {
  claim @keeps_stories_of(old self)
  claim if (old self).finds_every_story() { @finds_every_story() }
  claim every other: Text { other == id or @story(other) == (old self).story(other) }

  var found = @locate(id)
  answer = found.page.change_story(found.position, change)
  @pages.put(found.page_id, found.page)
  answer
}

// Fails with 404 if there's no such page.
pub fn State.add_story(edit self, page_id: Str, story: Story, text: Str?) {
  require story.is_filed() == (text is not none)
  claim if succeeds and (old self).finds_every_story() { @finds_every_story() }
  claim if succeeds {
    (old self).story(story.id) is none and every each: Text {
      @story(each) == if each == story.id { story } else { (old self).story(each) }
    }
  }

  var page = error.found(@pages.get(page_id))
  page.add(story)
  @pages.put(page_id, page)
  @manuscripts.insert(story.id, Manuscript { page_id, text })
}

// Gives an expected story its text, which has this many words.
pub fn State.file_expected(edit self, id: Str, text: Str, words: WordCount) {
  @change_story(id, story => story.file(words))
  _ = @manuscripts.update(id, manuscript => { manuscript.text = text })
}

pub fn State.withdraw(edit self, id: Str) {
  claim if succeeds and (old self).finds_every_story() { @finds_every_story() }
  claim if succeeds {
    every each: Text {
      @story(each) == if each == id { none } else { (old self).story(each) }
    }
  }

  var found = @locate(id)
  found.page.withdraw(found.position)
  @pages.put(found.page_id, found.page)
  @manuscripts.remove(id)
}

// Returns none if the story is still expected.
pub fn State.text_of(self, story_id: Str) -> Text? {
  manuscript = @manuscripts.get(story_id) else panic("every story has a manuscript")
  manuscript.text
}

// An editor has no row until they first list their shifts.
pub fn State.editor(self, id: Str) -> Editor {
  // The claims about shifts and paces call this too, so only this one would notice a mistake in it.
  claim if @editors.row(id) is some(saved) { result == saved } else { result.shifts.is_empty() }

  @editors.get(id) else Editor()
}

// Returns each open page with its id, the first to close first.
pub fn State.open_pages(self) -> List<(Text, Page)> {
  claim every id: Text, page: Page {
    result.has((id, page)) == (@pages.row(id) == page and page.closed_at is none)
  }

  claim every j in 0..result.size {
    every i in 0..j { result[i].0 != result[j].0 }
  }

  // A Set keeps the order, and shows a proof that no page comes twice.
  ids = Set.of(@pages.all_by(it => it.open).keys()).keys()
  var pages = List<(Text, Page)>()
  for done, id in ids {
    invariant pages.size == done
      and every i in 0..done { pages[i].0 == ids[i] and @pages.row(ids[i]) == pages[i].1 }

    pages.push((id, @pages.get(id) else panic("the index has just listed it")))
  }

  prove every id: Text {
    ids.has(id) == (@pages.row(id) is some(page) and page.closed_at is none)
  }

  pages
}

pub data HeldTask { story_id: Text, task: Task, hold: Hold }

// This includes the ones that have lapsed.
pub fn State.held_tasks(self) -> List<HeldTask> {
  claim if @finds_every_story() {
    every held in result {
      @story(held.story_id)?.progress(held.task) == :held(held.hold)
    }
  }

  claim every id: Text, task: Task {
    if @story(id)?.progress(task) is some(:held(hold)) {
      result.has(HeldTask { story_id: id, task, hold })
    }
  }

  pages = @open_pages()
  held = pages.flat_map(((_, page)) => held_tasks_on(page))
  prove every id: Text {
    if @story(id) is some(story) and not story.is_done() {
      @manuscripts.row(id) is some(it)
        and @pages.row(it.page_id) is some(page)
        and page.stories.has(story)
        and story.id == id
        and pages.has((it.page_id, page))
    }
  }

  prove every (_, page) in pages {
    every it in held_tasks_on(page) { held.has(it) }
  }

  held
}

pub fn held_tasks_on(page: Page) -> List<HeldTask> {
  claim every held in result {
    any story in page.stories {
      story.id == held.story_id and story.progress(held.task) == :held(held.hold)
    }
  }

  claim every story in page.stories {
    every task: Task {
      if story.progress(task) is :held(hold) {
        result.has(HeldTask { story_id: story.id, task, hold })
      }
    }
  }

  page.stories.flat_map(story => held_tasks_of(story))
}

fn held_tasks_of(story: Story) -> List<HeldTask> {
  claim every held: HeldTask {
    result.has(held)
      == (held.story_id == story.id and story.progress(held.task) == :held(held.hold))
  }

  Task.all.filter_map(task => HeldTask { story_id: story.id, task, hold: try story.hold_on(task) })
}

pub fn State.task_of(self, editor_id: Str) -> HeldTask? {
  claim if @finds_every_story() {
    match result {
      some(held) => held.hold.editor == editor_id
        and @story(held.story_id)?.progress(held.task) == :held(held.hold)
      none => @is_free(editor_id)
    }
  }

  @held_tasks().first_where(held => held.hold.editor == editor_id)
}

pub State is saved_state.Stored {
  keeps_members = true

  fn rules(before: State, after: State, edit tx: Tx) {
    // A new table won't compile until it's listed here.
    State { pages: _, manuscripts: _, editors: _, last_plan: _ } = after

    // The rules that are proved for every route have to be here, and not in a helper.
    closed_is_final = after.pages.all_old_rows(before.pages, page => page.closed_at is none)
    kept_closed_is_final = tx.keeps_rule("a closed page never changes", closed_is_final)
    proved require kept_closed_is_final

    work_is_kept = all_edits(before.pages, after.pages, keeps_finished_work)
    kept_work = tx.keeps_rule("finished work is never undone", work_is_kept)
    proved require kept_work

    // These prove what's guarded below of held tasks and bylines, and more (see valid_state.stet).
    if not tx.skips_proof {
      proved require after.keeps_desk_rules(before, tx.user_id, tx.now)
      proved require access.is_chief(tx) or after.changes_own_bylines(before, tx.user_id)
    }

    guard_texts(before, after, edit tx)
    guard_held_tasks(before, after, edit tx)
    if not access.is_chief(tx) { guard_chiefs_powers(before, after, edit tx) }
    guard_limits(after, edit tx)
  }
}

fn guard_texts(before: State, after: State, edit tx: Tx) {
  // Otherwise a page could close with words that nobody had read or counted.
  same_texts = all_edits(before.manuscripts, after.manuscripts, (was, manuscript) => {
    was.text is none or was.text == manuscript.text
  })

  tx.guard_rule("a story's text never changes once it's filed", same_texts)
}

fn guard_held_tasks(before: State, after: State, edit tx: Tx) {
  held = after.held_tasks()
  one_each = Set.of(held.map(it => it.hold.editor)).size == held.size
  tx.guard_rule("an editor has one task at a time", one_each)
  tx.guard_rule("a task fits in its editor's shift", holds_fit(before, after, tx.now))
}

// The rules for a change that isn't the chief's.
fn guard_chiefs_powers(before: State, after: State, edit tx: Tx) {
  same_decisions = after.pages.all_changes(before.pages, (_, old_row, new_row) => {
    old_row is some(was) and new_row is some(page) and has_same_decisions(was, page)
  })

  tx.guard_rule("only the chief decides about pages", same_decisions)

  // Whoever lists a story names its author, and so could bar an editor from reading it.
  lists_nothing = all_edits(before.pages, after.pages, expects_no_more)
  tx.guard_rule("only the chief lists an expected story", lists_nothing)

  only_own_bylines = all_edits(before.pages, after.pages, (was, page) => {
    keeps_others_bylines(was, page, tx.user_id)
  })

  tx.guard_rule("only its author or the chief changes a story's co-authors", only_own_bylines)

  // The settings can let a chief go, in a change that has no caller.
  only_own_row = after.editors.all_changes(before.editors, (id, _, new_row) => {
    id == tx.user_id or (new_row is none and access.is_letting_go(tx, id))
  })

  tx.guard_rule("only the chief speaks for another editor", only_own_row)
}

fn guard_limits(state: State, edit tx: Tx) {
  tx.guard_rule(
    "there are at most 64 open pages",
    state.pages.all_by(it => it.open).count() <= max_open_pages,
    message: "There are already 64 open pages.",
  )

  tx.guard_rule(
    "there are at most 100 editors",
    state.editors.size() <= max_editors,
    message: "The desk already has 100 editors.",
  )
}

// Tests each row that was edited, as it was and as it is. One that was added or removed passes.
inline fn all_edits<V: Equal + Copy + Owned, In: store.Place<V>, By: store.Indexes<Text, V>>(
  before: store.Table<Text, V, In, By>,
  after: store.Table<Text, V, In, By>,
  rule: fn(V, V) -> Bool,
) -> Bool {
  after.all_changes(before, (_, old_row, new_row) => {
    if old_row is some(was) and new_row is some(row) { rule(was, row) } else { true }
  })
}

// A story may be withdrawn, but while it's on the page its finished work stays as it is. That
// includes the writer's.
fn keeps_finished_work(before: Page, after: Page) -> Bool {
  before.stories.all(was => after.stories.all(it => it.id != was.id or it.keeps_work_of(was)))
}

fn has_same_decisions(before: Page, after: Page) -> Bool {
  (before.name, before.closes_at, before.has_slipped, before.closed_at)
    == (after.name, after.closes_at, after.has_slipped, after.closed_at)
}

fn expects_no_more(before: Page, after: Page) -> Bool {
  after.stories.all(story => story.is_filed() or before.find_story(story.id) is not none)
}

fn keeps_others_bylines(before: Page, after: Page, user_id: Str) -> Bool {
  after.stories.all(story => {
    before.stories.all(was => {
      was.id != story.id or was.coauthors == story.coauthors or was.author == user_id
    })
  })
}

// Tests each task that this change hands out, and each whose holder's shifts it changes.
fn holds_fit(before: State, after: State, now: Moment) -> Bool {
  earlier = before.held_tasks()
  after.held_tasks().all(held => {
    hold = held.hold
    shifts = after.editor(hold.editor).shifts
    is_settled = hold.has_lapsed(now) or shifts == before.editor(hold.editor).shifts
    (earlier.has(held) and is_settled) or shifts.any(shift => {
      shift.starts_at <= now <= shift.ends_at and hold.due_at <= shift.ends_at
    })
  })
}
