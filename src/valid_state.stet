// What's true of a new server's data, and is proved to stay true after every change.
part of state

pub spec fn State.is_valid(self) -> Bool { @finds_every_story() and @has_one_task_each() }

pub proof fn new_state_is_valid() { claim State {}.is_valid() }

// The story that an id leads to.
pub spec fn State.story(self, id: Str) -> Story? {
  page = try @pages.row((try @manuscripts.row(id)).page_id)
  page.stories.first_where(story => story.id == id)
}

// Each story on a page is the one that its id leads to, so what's said by id is said of them all.
pub spec fn State.finds_every_story(self) -> Bool {
  every page_id: Text {
    if @pages.row(page_id) is some(page) {
      every story in page.stories { @manuscripts.row(story.id)?.page_id == page_id }
    }
  }
}

// Who has this task, even if their hold has lapsed.
pub spec fn State.holder(self, story_id: Str, task: Task) -> Text? {
  if (try @story(story_id)).progress(task) is :held(hold) { hold.editor } else { none }
}

pub spec fn State.is_free(self, editor_id: Str) -> Bool {
  every id: Text, task: Task { @holder(id, task) != editor_id }
}

// An editor has one task at a time.
pub spec fn State.has_one_task_each(self) -> Bool {
  every id: Text, other_id: Text, task: Task, other_task: Task {
    if @holder(id, task) is some(editor_id) and @holder(other_id, other_task) == editor_id {
      id == other_id and task == other_task
    }
  }
}

// Whether the two have the same pages and stories, which differ only in tasks that weren't done.
pub spec fn State.only_advances(self, earlier: State) -> Bool {
  every page_id: Text {
    match (earlier.pages.row(page_id), @pages.row(page_id)) {
      (some(was), some(now)) => was.stories.size == now.stories.size
        and every i in 0..was.stories.size { now.stories[i].keeps_work_of(was.stories[i]) }
      (was, now) => was is none and now is none
    }
  }
}

// The rule that finished work is never undone, for a function to claim.
pub spec fn State.keeps_work_of(self, earlier: State) -> Bool {
  every page_id: Text {
    if earlier.pages.row(page_id) is some(was) and @pages.row(page_id) is some(now) {
      keeps_finished_work(was, now)
    }
  }
}

// `keeps_work_of` allows a story to be withdrawn and filed again, so two such steps don't make one.
pub proof fn advances_add_up(first: State, second: State, third: State) {
  claim if second.only_advances(first) and third.only_advances(second) {
    third.keeps_work_of(first)
  }
}
