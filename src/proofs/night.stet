// Terms and lemmas for the proof that a Night is true to the state.
part of night

// ## Slots

// Whether the editor should have finished any of these tasks that are theirs.
spec fn are_over_by(held: [HeldTask], editor_id: Str, time: Moment, now: Moment) -> Bool {
  every it in held {
    it.hold.editor != editor_id or now > it.hold.shift_ends_at or is_over_by(it.hold, time, now)
  }
}

// These two say what `is_free` and `leaves_time_to_ask` do, of some held tasks in place of a state.
spec fn Slot.is_free_after(self, held: [HeldTask], editors: [(Text, Editor)], now: Moment) -> Bool {
  editors.get(@editor) is some((id, editor))
    and @starts_at >= now
    and @is_in_shift(editor)
    and are_over_by(held, id, @starts_at, now)
}

spec fn Slot.leaves_time_after(
  self,
  held: [HeldTask],
  editors: [(Text, Editor)],
  now: Moment,
) -> Bool {
  editors.get(@editor) is some((id, editor))
    and @is_well_into_shift(editor)
    and are_over_by(held, id, @starts_at - 15s, now)
    and if editor.last_finished_at is some(at) { at + 15s <= @starts_at } else { true }
}

// A slot that's free after every task that's held is really free.
proof fn slots_are_free(
  state: State,
  held: [HeldTask],
  editors: [(Text, Editor)],
  slots: [Slot],
  now: Moment,
) {
  require editors == state.editors.entries()
  require every story_id: Text, task: Task {
    if state.progress(story_id, task) is :held(hold) { held.has(HeldTask { story_id, task, hold }) }
  }

  claim every slot in slots {
    if slot.is_free_after(held, editors, now) { slot.is_free(state, now) }
  }

  claim every slot in slots {
    if slot.leaves_time_after(held, editors, now) { slot.leaves_time_to_ask(state, now) }
  }
}

// ## Jobs

// No job of an earlier page is for one of this page's stories.
proof fn stories_are_new(
  state: State,
  pages: [(Text, Page)],
  position: Size,
  jobs: [Job],
  editors: [(Text, Editor)],
  now: Moment,
) {
  require position < pages.size
  require every i in 0..pages.size { state.pages.row(pages[i].0) == pages[i].1 }
  require every i in 0..position { pages[i].0 != pages[position].0 }
  require every job in jobs {
    job.page < position and job.is_on(pages[job.page].1, editors, now)
  }

  claim if state.is_valid() {
    every job in jobs {
      every story in pages[position].1.stories { story.id != job.story_id }
    }
  }
}
