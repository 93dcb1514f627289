// What's proved of the schedule that the chief is shown, in terms of the saved pages and editors.
part of forecast

spec fn Schedule.can_be_done(self, state: State, now: Moment) -> Bool {
  every it in @assignments {
    it.can_be_done(state, now) and every other in @assignments { it.can_go_with(other) }
  }
}

// The task is open, and the editor may have it. It takes as long as their pace says, and lies
// within one of their shifts. It starts at least 15 seconds after that shift does, after they
// should have finished any task that they have now, and after they last finished one. If its story
// is expected, it also starts at least 15 seconds after that should arrive.
spec fn Assignment.can_be_done(self, state: State, now: Moment) -> Bool {
  opaque
  state.story(@story_id) is some(story)
    and state.editors.row(@editor_id) is some(editor)
    and is_left(story.progress(@task), now)
    and story.could_go_to(@task, @editor_id, now)
    and @ends_at - @starts_at == editor.estimate(@task, story.words)
    and now <= @starts_at
    and is_in_by(story, @starts_at, now)
    and (any shift in editor.shifts {
      shift.starts_at + 15s <= @starts_at and @ends_at <= shift.ends_at
    })
    and is_free_by(state, @editor_id, @starts_at - 15s, now)
    and if editor.last_finished_at is some(at) { at + 15s <= @starts_at } else { true }
}

spec fn is_left(progress: Progress, now: Moment) -> Bool {
  progress is :waiting or (progress is :held(hold) and now > hold.shift_ends_at)
}

// No task goes to two editors, and no editor has two tasks less than 15 seconds apart, or both
// readings of a story.
spec fn Assignment.can_go_with(self, other: Assignment) -> Bool {
  opaque
  is_same_task = @story_id == other.story_id and @task == other.task
  are_both_readings =
    @story_id == other.story_id and @task is not :headline and other.task is not :headline
  are_too_near = @starts_at < other.ends_at + 15s and other.starts_at < @ends_at + 15s
  self == other
    or not (is_same_task or (@editor_id == other.editor_id and (are_too_near or are_both_readings)))
}

spec fn Schedule.keeps_promises(self, state: State, now: Moment) -> Bool {
  every page in @pages { page.keeps_promise(@assignments, state, now) }
}

// A page that's on time is ready by its closing time. By then each of its tasks is done, or its
// holder should have finished, or its assignment has ended.
spec fn Forecast.keeps_promise(self, assignments: [Assignment], state: State, now: Moment) -> Bool {
  opaque
  if @outlook is not :on_time { return true }
  page = state.pages.row(@id) else return false
  ready_at = @ready_at else return false
  ready_at <= page.closes_at and every story in page.stories {
    every task: Task {
      match story.progress(task) {
        :done(_) => true
        :held(hold) if now <= hold.shift_ends_at => is_over_by(hold, ready_at, now)
        else => any it in assignments {
          it.story_id == story.id and it.task == task and it.ends_at <= ready_at
        }
      }
    }
  }
}
