// Handing tasks out, and taking them back.
import error
import ./dispatch
import ./editor { Shift }
import ./plan { Plan }
import ./state { advances_add_up, HeldTask, State }
import ./story { Line }
import ./task { Task }

// Returns the task that the editor should work on. Asking again returns the same one.
pub fn next_task(edit state: State, editor_id: Str, now: Moment) -> HeldTask {
  claim if succeeds and (old state).is_valid() { state.is_valid() }
  claim state.keeps_work_of(old state)

  if state.task_of(editor_id) is some(held) and not held.hold.has_lapsed(now) { return held }

  if state.editor(editor_id).shift_covering(now, now) is none {
    fail error.conflict("You aren't on shift.", code: "off_shift")
  }

  plan = Plan(state, now)
  chosen = dispatch.choose_job(plan.night, plan.timetable, editor_id)
    else fail error.conflict("There's no task for you just now.", code: "nothing_fits")

  plan.save(edit state)
  prove if (old state).is_valid() { state.is_valid() }
  job = plan.night.jobs[chosen]
  release_task_of(edit state, editor_id)
  prove state.only_advances(old state)
  spec released = state
  give(edit state, job.story_id, job.task, editor_id, now)
  proof advances_add_up(old state, released, state)
  state.task_of(editor_id) else panic("it has just been given")
}

fn give(edit state: State, story_id: Str, task: Task, editor_id: Str, now: Moment) {
  claim if succeeds and (old state).is_valid() and (old state).is_free(editor_id) {
    state.is_valid()
  }

  claim state.only_advances(old state)

  editor = state.editor(editor_id)
  if not state.change_story(story_id, it => it.give(task, editor_id, editor, now)) {
    panic("the planner chose a task that the story's rules forbid")
  }

  prove every id: Text, each: Task {
    is_given = id == story_id and each == task
    state.holder(id, each) == if is_given { some(editor_id) } else { (old state).holder(id, each) }
  }
}

pub fn finish(
  edit state: State,
  story_id: Str,
  task: Task,
  editor_id: Str,
  headline: Line?,
  now: Moment,
) {
  claim if succeeds and (old state).is_valid() { state.is_valid() }

  (hold, words) =
    state.change_story(story_id, it => (it.finish(task, editor_id, headline, now), it.words))

  // Once their shift is over, the time may include a class, so it says nothing about their pace.
  if not hold.has_lapsed(now) {
    var editor = state.editor(editor_id)
    editor.record(task, words, now - hold.given_at)
    state.editors.put(editor_id, editor)
  }
}

pub fn release(edit state: State, held: HeldTask) {
  claim if succeeds and (old state).is_valid() { state.is_valid() }
  claim if succeeds {
    every id: Text, task: Task {
      is_released = id == held.story_id and task == held.task
      state.holder(id, task) == if is_released { none } else { (old state).holder(id, task) }
    }
  }

  state.change_story(held.story_id, it => it.release(held.task))
}

// The editor keeps their task only if it still fits.
pub fn set_shifts(edit state: State, editor_id: Str, shifts: [Shift], now: Moment) {
  claim if succeeds and (old state).is_valid() { state.is_valid() }

  var editor = state.editor(editor_id)
  editor.set_shifts(shifts)
  state.editors.put(editor_id, editor)
  if state.task_of(editor_id) is some(held) {
    state.change_story(held.story_id, it => it.follow_shifts(held.task, editor, now))
  }
}

pub fn remove_editor(edit state: State, editor_id: Str) {
  release_task_of(edit state, editor_id)
  state.editors.remove(editor_id)
}

fn release_task_of(edit state: State, editor_id: Str) {
  claim if succeeds and (old state).is_valid() { state.is_valid() and state.is_free(editor_id) }
  claim state.only_advances(old state)

  if state.task_of(editor_id) is some(held) { release(edit state, held) }
}
