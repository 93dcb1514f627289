// Handing tasks out, and taking them back.
import error
import ./dispatch
import ./editor { Shift }
import ./plan { Plan }
import ./state { HeldTask, State }
import ./story { Line }
import ./task { Task }

// Returns the task that the editor should work on. Asking again returns the same one.
pub fn next_task(edit state: State, editor_id: Str, now: Moment) -> HeldTask {
  current = state.task_of(editor_id)
  if current is some(held) and not held.hold.has_lapsed(now) { return held }

  editor = state.editor(editor_id)
  if editor.shift_covering(now, now) is none {
    fail error.conflict("You aren't on shift.", code: "off_shift")
  }

  plan = Plan(state, now)
  chosen = dispatch.choose_job(plan.night, plan.timetable, editor_id)
    else fail error.conflict("There's no task for you just now.", code: "nothing_fits")

  if current is some(lapsed) { release(edit state, lapsed) }
  plan.save(edit state)
  job = plan.night.jobs[chosen]
  if not state.change_story(job.story_id, it => it.give(job.task, editor_id, editor, now)) {
    panic("the planner chose a task that the story's rules forbid")
  }

  state.task_of(editor_id) else panic("it has just been given")
}

pub fn finish(
  edit state: State,
  story_id: Str,
  task: Task,
  editor_id: Str,
  headline: Line?,
  now: Moment,
) {
  (hold, words) =
    state.change_story(story_id, it => (it.finish(task, editor_id, headline, now), it.words))

  // Once their shift is over, the time may include a class, so it says nothing about their pace.
  if not hold.has_lapsed(now) {
    var editor = state.editor(editor_id)
    editor.record(task, words, now - hold.given_at)
    state.editors.put(editor_id, editor)
  }
}

pub fn release(edit state: State, held: HeldTask) {
  state.change_story(held.story_id, it => it.release(held.task))
}

// The editor keeps their task only if it still fits.
pub fn set_shifts(edit state: State, editor_id: Str, shifts: [Shift], now: Moment) {
  var editor = state.editor(editor_id)
  editor.set_shifts(shifts)
  state.editors.put(editor_id, editor)
  if state.task_of(editor_id) is some(held) {
    state.change_story(held.story_id, it => it.follow_shifts(held.task, editor, now))
  }
}

pub fn remove_editor(edit state: State, editor_id: Str) {
  state.editors.remove(editor_id)
  if state.task_of(editor_id) is some(held) { release(edit state, held) }
}
