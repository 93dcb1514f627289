// The route that shows the plan, and proposes the pages to let slip.
import json { Json }
import server/http { Request }
import server/members { Members }
import server/verbs { Verbs }
import ./access { AtLeastWriter }
import ./forecast { Assignment, Forecast, Schedule }
import ./plan { planning_limits }
import ./state { database }
import ./views { name_of }

pub fn add_routes(edit router: http.Router<Text>) {
  router.with(planning_limits, group => group.read("GET /plan", show))
}

// Here an assignment's `editor` is their name.
data PlanView is Json {
  let_slip: List<Forecast>,
  pages: List<Forecast>,
  bookings: List<Assignment>,
}

fn show(_: AtLeastWriter, request: Request) -> PlanView {
  // Reading the state first means that everyone it names is among the members.
  (state, people, now) = (database.state(), database.members(), Clock.now())
  request.compute(() => plan_view(Schedule(state, now), people))
}

fn plan_view(schedule: Schedule, people: Members) -> PlanView {
  claim result.pages == schedule.pages
  claim result.let_slip == schedule.pages.filter(page => page.outlook is :let_slip)

  PlanView {
    let_slip: schedule.pages.filter(page => page.outlook is :let_slip),
    pages: schedule.pages,
    bookings: schedule.assignments.map(it => Assignment {
      ..it,
      editor: name_of(people, it.editor),
    }),
  }
}
