// What's true of a new server's data, and is proved to stay true after every change.
part of state

pub spec fn State.is_valid(self) -> Bool { @finds_every_story() and @has_one_task_each() }

pub proof fn new_state_is_valid() { claim State {}.is_valid() }

// The story that an id leads to.
pub spec fn State.story(self, id: Str) -> Story? {
  page = try @pages.row((try @manuscripts.row(id)).page_id)
  page.stories.first_where(story => story.id == id)
}

// Each story on a page is the one that its id leads to, so what's said by id is said of them all.
pub spec fn State.finds_every_story(self) -> Bool {
  every page_id: Text {
    if @pages.row(page_id) is some(page) {
      every story in page.stories { @manuscripts.row(story.id)?.page_id == page_id }
    }
  }
}

// The tasks of a story that doesn't exist count as waiting.
pub spec fn State.progress(self, story_id: Str, task: Task) -> Progress {
  @story(story_id)?.progress(task) else :waiting
}

// Who has this task, even if their hold has lapsed.
pub spec fn State.holder(self, story_id: Str, task: Task) -> Text? {
  if @progress(story_id, task) is :held(hold) { hold.editor } else { none }
}

pub spec fn State.is_free(self, editor_id: Str) -> Bool {
  every id: Text, task: Task { @holder(id, task) != editor_id }
}

// An editor has one task at a time.
pub spec fn State.has_one_task_each(self) -> Bool {
  every id: Text, other_id: Text, task: Task, other_task: Task {
    if @holder(id, task) is some(editor_id) and @holder(other_id, other_task) == editor_id {
      id == other_id and task == other_task
    }
  }
}

// What's proved of each change that's made to a valid state, by any user at any time.
pub spec fn State.keeps_desk_rules(self, earlier: State, user_id: Str, now: Moment) -> Bool {
  not earlier.is_valid()
    or (@is_valid()
      and @keeps_shifts(earlier, now)
      and @finishes_own_work(earlier, user_id)
      and @credits_filer(earlier, user_id))
}

// No editor is given a task that's estimated to run past the end of their shift. A Hold's `where`
// says that it's due by its `shift_ends_at`, so this ties those two times to what's saved.
spec fn State.keeps_shifts(self, earlier: State, now: Moment) -> Bool {
  every id: Text, task: Task {
    if @progress(id, task) is :held(hold) {
      (was, editor) = (earlier.progress(id, task), @editor(hold.editor))
      had_it = was is :held(old_hold) and is_same_handout(hold, old_hold)
      same_shifts = editor.shifts == earlier.editor(hold.editor).shifts
      is_settled = was == :held(hold) and (same_shifts or now > hold.shift_ends_at)
      (had_it or @is_estimated(id, task, hold, now))
        and (is_settled or lasts_for_shift(hold, editor, now))
    }
  }
}

pub spec fn is_same_handout(hold: Hold, other: Hold) -> Bool {
  (hold.editor, hold.given_at, hold.due_at) == (other.editor, other.given_at, other.due_at)
}

// Whether the task was given just now, and is due when its holder's saved pace and its words say.
pub spec fn State.is_estimated(self, story_id: Str, task: Task, hold: Hold, now: Moment) -> Bool {
  @story(story_id) is some(story)
    and hold.given_at == now
    and hold.due_at == now + @editor(hold.editor).estimate(task, story.words)
}

// A task is only finished by its holder, and in their name.
spec fn State.finishes_own_work(self, earlier: State, user_id: Str) -> Bool {
  every id: Text, task: Task {
    if @progress(id, task) is :done(finished) and earlier.progress(id, task) is not :done(_) {
      earlier.holder(id, task) == user_id and finished.editor == user_id
    }
  }
}

// A story's author is whoever filed it, or the rule that nobody reads their own would bar the wrong
// person. So only the author who was named can file an expected story.
spec fn State.credits_filer(self, earlier: State, user_id: Str) -> Bool {
  every id: Text {
    if @story(id) is some(story) {
      was = earlier.story(id)
      is_newly_filed = story.expected_at is none and (was is none or was?.expected_at is not none)
      (was is none or was?.author == story.author)
        and (not is_newly_filed or story.author == user_id)
    }
  }
}

// What's also proved if the user isn't the chief: only a story's author changes its co-authors, and
// a new story has none.
spec fn State.changes_own_bylines(self, earlier: State, user_id: Str) -> Bool {
  not earlier.is_valid() or every id: Text {
    if @story(id) is some(story) {
      match earlier.story(id) {
        some(was) => story.coauthors == was.coauthors or was.author == user_id
        none => story.coauthors.is_empty()
      }
    }
  }
}

// ## Terms for the claims of functions that make changes

pub spec fn State.differs_only_in_tasks(self, earlier: State) -> Bool {
  identical(@editors, earlier.editors)
    and (@finds_every_story() or not earlier.finds_every_story())
    and every id: Text {
      (@story(id)?.words, @story(id)?.author, @story(id)?.expected_at)
          == (earlier.story(id)?.words, earlier.story(id)?.author, earlier.story(id)?.expected_at)
        and @story(id)?.coauthors == earlier.story(id)?.coauthors
    }
}

pub spec fn State.differs_only_in(self, earlier: State, story_id: Str, task: Task) -> Bool {
  @differs_only_in_tasks(earlier) and every id: Text, each: Task {
    (id == story_id and each == task) or @progress(id, each) == earlier.progress(id, each)
  }
}

// Whether each task is as it was or has been put back, those who still have one are as they were,
// no story has been filed and no byline has changed. Unlike `keeps_desk_rules`, two such steps make
// one.
pub spec fn State.only_takes_back(self, earlier: State) -> Bool {
  not earlier.is_valid()
    or (@is_valid()
      and @expects_same_copy(earlier)
      and @keeps_bylines(earlier)
      and every id: Text, task: Task {
        match @progress(id, task) {
          :waiting => true
          :held(hold) => earlier.progress(id, task) == :held(hold)
            and @editor(hold.editor).shifts == earlier.editor(hold.editor).shifts
          :done(_) => earlier.progress(id, task) is :done(_)
        }
      })
}

spec fn State.expects_same_copy(self, earlier: State) -> Bool {
  every id: Text { @story(id)?.expected_at == earlier.story(id)?.expected_at }
}

// Whether no byline of a valid state has changed, which meets `changes_own_bylines` for any user.
pub spec fn State.keeps_bylines(self, earlier: State) -> Bool {
  not earlier.is_valid() or every id: Text { @story(id)?.coauthors == earlier.story(id)?.coauthors }
}

// Whether the two have the same pages and stories, and no work that was finished on them is lost.
pub spec fn State.keeps_stories_of(self, earlier: State) -> Bool {
  every page_id: Text {
    match (earlier.pages.row(page_id), @pages.row(page_id)) {
      (some(was), some(page)) => was.stories.size == page.stories.size
        and every i in 0..was.stories.size { page.stories[i].keeps_work_of(was.stories[i]) }
      (was, page) => was is none and page is none
    }
  }
}

// The rule that a closed page never changes, for a function to claim.
pub spec fn State.keeps_closed_pages(self, earlier: State) -> Bool {
  every page_id: Text {
    if earlier.pages.row(page_id) is some(was) and was.closed_at is not none {
      identical(@pages.row(page_id), earlier.pages.row(page_id))
    }
  }
}

// The rule that finished work is never undone, for a function to claim.
pub spec fn State.keeps_work_of(self, earlier: State) -> Bool {
  every page_id: Text {
    if earlier.pages.row(page_id) is some(was) and @pages.row(page_id) is some(page) {
      keeps_finished_work(was, page)
    }
  }
}

// `keeps_work_of` allows a story to be withdrawn and filed again, so two such steps don't make one.
pub proof fn kept_stories_add_up(first: State, second: State, third: State) {
  claim if second.keeps_stories_of(first) and third.keeps_stories_of(second) {
    third.keeps_work_of(first)
  }
}
