// Helpers that work the desk, and make up nights which are already under way.
import error
import random
import ./desk
import ./editor { Shift }
import ./forecast { Schedule }
import ./made_up { add_page, headline_for, minute, random_night }
import ./state { HeldTask, State }

// Returns the id of the story that the editor is given, or else "".
pub fn ask(edit state: State, editor_id: Str, now: Int = 0) -> Text {
  desk.next_task(
    edit state,
    editor_id,
    minute(now),
  ).story_id catch error.Error { status: 409, .. } {
    ""
  }
}

// As `GET /plan` does, this saves the plan that it shows.
pub fn show_plan(edit state: State, now: Moment) -> Schedule {
  schedule = Schedule(state, now)
  schedule.plan.save(edit state)
  schedule
}

// As `PATCH /pages/:id` does, this saves the plan first.
pub fn set_slipped(edit state: State, page_id: Str, has_slipped: Bool, now: Moment) {
  _ = desk.revise_page(edit state, page_id, name: none, closes_at: none, has_slipped, now)
}

// Finishes the task as its route would, so that it can change its holder's pace.
pub fn finish_measured(edit state: State, held: HeldTask, now: Moment) {
  desk.finish(edit state, held.story_id, held.task, held.hold.editor, headline_for(held.task), now)
}

// Finishes the task, but leaves its holder's pace as it was, so that the estimates go on holding.
pub fn finish_unmeasured(edit state: State, held: HeldTask, now: Moment) {
  var editor = state.editor(held.hold.editor)
  editor.note_finish(now)
  finish_measured(edit state, held, now)
  state.editors.put(held.hold.editor, editor)
}

// Returns a busy night and the minute that it has reached. Its editors ask late, run over, change
// their shifts and leave with tasks in hand, while stories come in and pages slip.
pub fn night_under_way(seed: Int, has_copy_out: Bool = false) -> (State, Int) {
  night = random_night(seed, editors: 6, pages: 8, max_stories: 2, length: 160)
  var state = if has_copy_out { night.with_copy_out(seed).state() } else { night.state() }
  var rng = random.new(seed), now = 0
  for step in 0..rng.between(10, 80) {
    id = "editor{rng.below(6)}"
    match rng.below(20) {
      0..=8 => _ = ask(edit state, id, now)
      9..=12 => if state.task_of(id) is some(held) {
        finish_unmeasured(edit state, held, minute(now))
      }
      13..=16 => now += rng.between(1, 8)
      17 => {
        leaves = now + rng.between(1, 15)
        shifts = [(now, leaves), (leaves + rng.between(1, 10), leaves + 60)].map(
          ((from, to)) => Shift { starts_at: minute(from), ends_at: minute(to) }
        )
        desk.set_shifts(edit state, id, shifts, minute(now))
      }
      18 => {
        stories = List.filled_by(Size(rng.below(3)), _ => (id, 200 * rng.between(1, 4)))
        add_page(edit state, "late{step}-", minute(now + rng.between(5, 80)), stories)
      }
      else => _ = state.pages.update("page{rng.below(8)}-", page => {
        page.revise(page.name, page.closes_at, not page.has_slipped)
      })
    }
  }

  (state, now)
}
