// Handing tasks out, taking them back, and letting pages slip.
part proofs/desk

import error
import ./dispatch
import ./editor { Shift }
import ./night { Night }
import ./page { Page }
import ./plan { Plan }
import ./state { kept_stories_add_up, HeldTask, is_same_handout, State }
import ./story { lasts_for_shift, Line, Story }
import ./task { Task }

// Returns the task that the editor should work on. Asking again returns the same one.
pub fn next_task(edit state: State, editor_id: Str, now: Moment) -> HeldTask {
  // This holds even if it fails, since the change that has an editor wait is saved.
  claim state.keeps_desk_rules(old state, editor_id, now) and state.keeps_bylines(old state)
  claim state.keeps_work_of(old state)

  // A story never refuses the task that the planner chose, so the panic in `give` isn't reached.
  claim if (old state).is_valid() { Story.give never returned false }

  if state.task_of(editor_id) is some(held) and not held.hold.has_lapsed(now) { return held }

  if state.editor(editor_id).shift_covering(now, now) is none {
    fail error.conflict("You aren't on shift.", code: "off_shift")
  }

  plan = Plan(state, now, asker: editor_id)
  chosen = dispatch.choose_job(plan.night, plan.timetable, editor_id) else {
    if dispatch.is_booked_for_copy(plan.night, plan.timetable, editor_id) {
      // An editor who waits is following this plan, and the last one may have had work for them.
      plan.save(edit state)
      fail waiting_for_copy()
    }

    fail error.conflict("There's no task for you just now.", code: "nothing_fits")
  }

  job = plan.night.jobs[chosen]
  proof chosen_job_is_offered(state, plan.night, chosen, editor_id)
  hand_out(edit state, job.story_id, job.task, editor_id, now)
  spec given = state
  plan.save(edit state)
  prove every id: Text { state.story(id) == given.story(id) }
  state.task_of(editor_id) else panic("it has just been given")
}

pub fn waiting_for_copy() -> error.Error {
  error.conflict(
    "Please stay. You're booked for a story that isn't in yet.",
    code: "waiting_for_copy",
  )
}

// The task takes the place of any that the editor had.
fn hand_out(edit state: State, story_id: Str, task: Task, editor_id: Str, now: Moment) {
  spec is_ready = (old state).is_valid() and is_idle(old state, editor_id, now)
  claim if is_ready and could_take(old state, story_id, task, editor_id, now) {
    Story.give never returned false
  }

  claim state.keeps_desk_rules(old state, editor_id, now) and state.keeps_bylines(old state)
  claim state.keeps_work_of(old state)

  release_task_of(edit state, editor_id)
  spec released = state
  proof release_keeps_offer(old state, state, story_id, task, editor_id, now)
  give(edit state, story_id, task, editor_id, now)
  proof giving_keeps_rules(old state, released, state, story_id, task, editor_id, now)
  proof kept_stories_add_up(old state, released, state)
}

fn give(edit state: State, story_id: Str, task: Task, editor_id: Str, now: Moment) {
  claim if (old state).is_free(editor_id)
      and could_take(old state, story_id, task, editor_id, now) {
    Story.give never returned false
  }

  claim state.keeps_stories_of(old state)
  claim if succeeds { has_given(state, old state, story_id, task, editor_id, now) }
  claim if fails { identical(state, old state) }

  editor = state.editor(editor_id)
  if not state.change_story(story_id, it => it.give(task, editor_id, editor, now)) {
    panic("the planner chose a task that the story's rules forbid")
  }
}

pub fn finish(
  edit state: State,
  story_id: Str,
  task: Task,
  editor_id: Str,
  headline: Line?,
  now: Moment,
) {
  claim if succeeds { state.keeps_desk_rules(old state, editor_id, now) }
  claim if succeeds { state.keeps_bylines(old state) }
  claim state.keeps_work_of(old state)
  claim if succeeds { state.progress(story_id, task) is :done(_) }
  claim if succeeds { state.editor(editor_id).last_finished_at == now }

  // The time since it was handed out goes to the editor's saved pace, unless their shift has ended,
  // or they were on time and it would slow them.
  claim if succeeds {
    (old state).story(story_id) is some(story)
      and story.progress(task) is :held(hold)
      and state.editor(editor_id)
        .has_timed((old state).editor(editor_id), task, story.words, hold, now)
  }

  // Finishing a task by its `due_at` never makes that editor's estimates longer.
  claim if succeeds and (old state).progress(story_id, task) is :held(hold) and now <= hold.due_at {
    state.editor(editor_id).is_as_quick_as((old state).editor(editor_id))
  }

  (hold, words) =
    state.change_story(story_id, it => (it.finish(task, editor_id, headline, now), it.words))
  spec finished = state

  var editor = state.editor(editor_id)
  editor.note_finish(now)
  editor.time_task(task, words, hold, now)
  state.editors.put(editor_id, editor)

  proof finishing_keeps_rules(old state, finished, state, story_id, task, editor_id, now)
}

// Puts the task back, if someone has it.
pub fn release(edit state: State, story_id: Str, task: Task) {
  claim state.keeps_stories_of(old state)
  claim if succeeds {
    was = (old state).progress(story_id, task)
    state.differs_only_in(old state, story_id, task)
      and state.progress(story_id, task) == if was is :held(_) { :waiting } else { was }
  }

  state.change_story(story_id, it => it.release(task))
}

fn release_task_of(edit state: State, editor_id: Str) {
  claim state.keeps_stories_of(old state)
  claim if succeeds and (old state).is_valid() { has_released(state, old state, editor_id) }
  claim if fails { identical(state, old state) }

  if state.task_of(editor_id) is some(held) { release(edit state, held.story_id, held.task) }
}

// The editor keeps their task only if it still fits.
pub fn set_shifts(edit state: State, editor_id: Str, shifts: [Shift], now: Moment) {
  claim if succeeds {
    every user_id: Text { state.keeps_desk_rules(old state, user_id, now) }
  }

  claim if succeeds { state.keeps_bylines(old state) }
  claim state.keeps_work_of(old state)
  claim if succeeds { is_permutation(state.editor(editor_id).shifts, shifts) }

  var editor = state.editor(editor_id)
  editor.set_shifts(shifts)
  state.editors.put(editor_id, editor)
  if state.task_of(editor_id) is some(held) {
    spec listed = state
    follow_shifts(edit state, held, now)
    proof following_keeps_rules(old state, listed, state, held, now)
  }
}

fn follow_shifts(edit state: State, held: HeldTask, now: Moment) {
  claim state.keeps_stories_of(old state)
  claim if succeeds { has_followed(state, old state, held, now) }

  editor = state.editor(held.hold.editor)
  state.change_story(held.story_id, it => it.follow_shifts(held.task, editor, now))
}

pub fn remove_editor(edit state: State, editor_id: Str) {
  claim if succeeds {
    every user_id: Text, now: Moment { state.keeps_desk_rules(old state, user_id, now) }
  }

  claim if succeeds { state.only_takes_back(old state) }
  claim state.keeps_stories_of(old state) and state.keeps_closed_pages(old state)

  release_task_of(edit state, editor_id)
  spec released = state
  state.editors.remove(editor_id)
  prove every id: Text { state.story(id) == released.story(id) }
}

// What's none stays as it was.
pub fn revise_page(
  edit state: State,
  id: Str,
  name: Line?,
  closes_at: Moment?,
  has_slipped: Bool?,
  now: Moment,
) -> Page {
  var page = error.found(state.pages.get(id))

  // The chief may be acting on the plan's proposal, so the next plan has to start from this one.
  Plan(state, now).save(edit state)
  page.revise(name else page.name, closes_at else page.closes_at, has_slipped else page.has_slipped)
  state.pages.put(id, page)
  page
}
