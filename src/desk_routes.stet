// The routes by which editors get tasks and finish them.
import error
import json { Json }
import server/http { Request, Response }
import server/saved_state { Tx }
import server/verbs { Verbs }
import ./access { AtLeastEditor }
import ./desk
import ./plan { planning_limits }
import ./state { database, State }
import ./story { Line }
import ./task { Task }
import ./views { StoryView }

pub fn add_routes(edit router: http.Router<Text>) {
  router.with(planning_limits, group => group.write("POST /next", next))
  router.write("POST /stories/:id/:task/finish", finish)
  router.write("POST /stories/:id/:task/release", release)
}

data Handout is Json { task: Task, due_at: Moment, page: Text, closes_at: Moment, story: StoryView }

fn next(by: AtLeastEditor, request: Request) -> Response {
  database.write(request, by.caller, (state, tx) => {
    http.json_of(200, next_handout(edit state, tx))
  }) catch error.Error { code: "waiting_for_copy", .. } {
    save_and_wait(by)
  }
}

// A write that's refused saves nothing, but the plan that has an editor wait must be saved. So this
// asks again, in a change that's kept either way.
fn save_and_wait(by: AtLeastEditor) -> Response {
  handout = database.change<Handout?>(by.caller, (state, tx) => {
    next_handout(edit state, tx) catch error.Error { code: "waiting_for_copy", .. } { none }
  })

  http.json_of(200, handout else fail desk.waiting_for_copy())
}

fn next_handout(edit state: State, tx: Tx) -> Handout {
  held = desk.next_task(edit state, tx.user_id, tx.now)
  found = state.locate(held.story_id)
  Handout {
    task: held.task,
    due_at: held.hold.due_at,
    page: found.page.name,
    closes_at: found.page.closes_at,
    story: views.story_view_with_text(tx.members, state, found.story()),
  }
}

data Work is Json { headline: Line? = none }

fn finish(by: AtLeastEditor, request: Request, id: Str, task: Task, work: Work) -> Response {
  database.write(request, by.caller, (state, tx) => {
    desk.finish(edit state, id, task, tx.user_id, work.headline, tx.now)
    views.changed_story(tx.members, state, id)
  })
}

fn release(by: AtLeastEditor, request: Request, id: Str, task: Task) -> Response {
  database.write(request, by.caller, (state, tx) => {
    hold = state.locate(id).story().hold_on(task)
      else fail error.conflict("Nobody has that task.", code: "not_held")
    access.permit_self_or_chief(tx, hold.editor)
    desk.release(edit state, id, task)
    http.empty(204)
  })
}
