// Terms and lemmas for the proofs that each of the desk's changes keeps its rules.
part of desk

// ## Handing out

// Whether any task that the editor has is one whose hold has lapsed.
spec fn is_idle(state: State, editor_id: Str, now: Moment) -> Bool {
  every id: Text, task: Task {
    if state.progress(id, task) is :held(hold) {
      hold.editor != editor_id or now > hold.shift_ends_at
    }
  }
}

spec fn could_take(state: State, story_id: Str, task: Task, editor_id: Str, now: Moment) -> Bool {
  editor = state.editor(editor_id)
  state.story(story_id) is some(story)
    and story.expected_at is none
    and story.progress(task).is_open(now)
    and story.could_go_to(task, editor_id, now)
    and any shift in editor.shifts {
      shift.starts_at <= now and now + editor.estimate(task, story.words) <= shift.ends_at
    }
}

proof fn chosen_job_is_offered(state: State, night: Night, chosen: Size, editor_id: Str) {
  require any slot in night.slots {
    night.editor_ids.get(slot.editor) == editor_id
      and slot.starts_at == night.now
      and night.can_start(chosen, slot)
  }

  claim if night.is_true_to(state) {
    night.jobs.get(chosen) is some(job)
      and could_take(state, job.story_id, job.task, editor_id, night.now)
  }
}

spec fn has_released(state: State, earlier: State, editor_id: Str) -> Bool {
  state.differs_only_in_tasks(earlier) and every id: Text, task: Task {
    was_theirs = earlier.holder(id, task) == editor_id
    state.progress(id, task) == if was_theirs { :waiting } else { earlier.progress(id, task) }
  }
}

proof fn release_keeps_offer(
  earlier: State,
  state: State,
  story_id: Str,
  task: Task,
  editor_id: Str,
  now: Moment,
) {
  claim if has_released(state, earlier, editor_id) { state.is_free(editor_id) }
  claim if has_released(state, earlier, editor_id)
      and is_idle(earlier, editor_id, now)
      and could_take(earlier, story_id, task, editor_id, now) {
    could_take(state, story_id, task, editor_id, now)
  }

  if has_released(state, earlier, editor_id)
      and earlier.story(story_id) is some(was)
      and state.story(story_id) is some(story) {
    prove story.author == was.author and story.words == was.words
    prove story.progress(task) == state.progress(story_id, task)
    prove was.progress(task) == earlier.progress(story_id, task)
    prove story.first_reading == state.progress(story_id, :first_reading)
    prove story.second_reading == state.progress(story_id, :second_reading)
    prove was.first_reading == earlier.progress(story_id, :first_reading)
    prove was.second_reading == earlier.progress(story_id, :second_reading)
  }
}

spec fn has_given(
  state: State,
  earlier: State,
  story_id: Str,
  task: Task,
  editor_id: Str,
  now: Moment,
) -> Bool {
  state.differs_only_in(earlier, story_id, task)
    and state.progress(story_id, task) is :held(hold)
    and hold.editor == editor_id
    and state.is_estimated(story_id, task, hold, now)
    and lasts_for_shift(hold, state.editor(editor_id), now)
}

proof fn giving_keeps_rules(
  earlier: State,
  released: State,
  state: State,
  story_id: Str,
  task: Task,
  editor_id: Str,
  now: Moment,
) {
  require not earlier.is_valid() or has_released(released, earlier, editor_id)
  require has_given(state, released, story_id, task, editor_id, now)
  claim state.keeps_desk_rules(earlier, editor_id, now) and state.keeps_bylines(earlier)

  if earlier.is_valid() {
    prove released.is_valid() and released.is_free(editor_id)
    prove state.is_valid()
    prove every id: Text { state.editor(id) == earlier.editor(id) }
  }
}

// ## Finishing

spec fn has_same_stories(state: State, earlier: State) -> Bool {
  identical(state.pages, earlier.pages) and identical(state.manuscripts, earlier.manuscripts)
}

// The task is done in `finished`, and then the editor's pace is updated in `state`.
proof fn finishing_keeps_rules(
  earlier: State,
  finished: State,
  state: State,
  story_id: Str,
  task: Task,
  editor_id: Str,
  now: Moment,
) {
  require finished.differs_only_in(earlier, story_id, task)
  require earlier.holder(story_id, task) == editor_id
  require finished.progress(story_id, task) is :done(work) and work.editor == editor_id
  require has_same_stories(state, finished)
  require every id: Text { state.editor(id).shifts == finished.editor(id).shifts }
  claim state.keeps_desk_rules(earlier, editor_id, now) and state.keeps_bylines(earlier)

  prove every id: Text { state.story(id) == finished.story(id) }
}

// ## Changing shifts

spec fn has_followed(state: State, earlier: State, held: HeldTask, now: Moment) -> Bool {
  state.differs_only_in(earlier, held.story_id, held.task)
    and (earlier.progress(held.story_id, held.task) != :held(held.hold)
      or match state.progress(held.story_id, held.task) {
        :waiting => true
        :held(hold) if now > held.hold.shift_ends_at => hold == held.hold
        :held(hold) =>
          is_same_handout(hold, held.hold) and lasts_for_shift(hold, state.editor(hold.editor), now)
        :done(_) => false
      })
}

// The holder's new shifts are saved in `listed`, and then their task follows those in `state`.
proof fn following_keeps_rules(
  earlier: State,
  listed: State,
  state: State,
  held: HeldTask,
  now: Moment,
) {
  require has_same_stories(listed, earlier) and has_followed(state, listed, held, now)
  require every id: Text {
    id == held.hold.editor or listed.editor(id) == earlier.editor(id)
  }

  require not listed.finds_every_story()
    or listed.progress(held.story_id, held.task) == :held(held.hold)
  claim every user_id: Text { state.keeps_desk_rules(earlier, user_id, now) }
  claim state.keeps_bylines(earlier)

  if earlier.is_valid() {
    prove every id: Text { listed.story(id) == earlier.story(id) }
    prove earlier.progress(held.story_id, held.task) == :held(held.hold)
    prove every id: Text {
      id == held.hold.editor or state.editor(id) == earlier.editor(id)
    }

    prove every id: Text, task: Task {
      is_held = id == held.story_id and task == held.task
      (earlier.holder(id, task) == held.hold.editor) == is_held
        and (is_held or state.progress(id, task) == earlier.progress(id, task))
    }
  }
}
