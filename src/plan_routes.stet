// The route that shows the plan, and proposes the pages to let slip.
import json { Json }
import server/http { Request }
import server/members { Members }
import server/verbs { Verbs }
import ./access { AtLeastWriter }
import ./delays { late_stories, LateStory, overdue_tasks, OverdueTask }
import ./forecast { Assignment, Forecast, Schedule }
import ./plan { planning_limits }
import ./state { database, State }
import ./task { Task }
import ./views { name_of }

pub fn add_routes(edit router: http.Router<Text>) {
  router.with(planning_limits, group => group.write("GET /plan", show))
}

// `editor` is a name, and `story` is an id.
data BookingView { editor: Text, story: Text, task: Task, starts_at: Moment, ends_at: Moment }

data PlanView is Json {
  let_slip: List<Forecast>,
  pages: List<Forecast>,
  bookings: List<BookingView>,
  late_stories: List<LateStory>,
  overdue_tasks: List<OverdueTask>,
}

// People act on what they're shown, so it's saved for the next plan to start from. Other changes
// wait while that happens, so this first looks whether there's anything to save.
fn show(by: AtLeastWriter, request: Request) -> PlanView {
  // Reading the state first means that everyone it names is among the members.
  (state, people, now) = (database.state(), database.members(), Clock.now())
  unchanged = request.compute<PlanView?>(() => {
    schedule = Schedule(state, now)
    if schedule.plan.is_saved_in(state) { plan_view(state, schedule, people) } else { none }
  })

  unchanged else save_and_show(by)
}

// It plans again, since another request may have shown or followed a newer plan meanwhile.
fn save_and_show(by: AtLeastWriter) -> PlanView {
  database.change(by.caller, (state, tx) => {
    schedule = Schedule(state, tx.now)
    schedule.plan.save(edit state)
    plan_view(state, schedule, tx.members)
  })
}

fn plan_view(state: State, schedule: Schedule, people: Members) -> PlanView {
  claim result.pages == schedule.pages
  claim result.let_slip == schedule.pages.filter(page => page.outlook is :let_slip)

  now = schedule.plan.night.now
  PlanView {
    let_slip: schedule.pages.filter(page => page.outlook is :let_slip),
    pages: schedule.pages,
    bookings: schedule.assignments.map(it => booking_view(people, it)),
    late_stories: late_stories(state, now, id => name_of(people, id)),
    overdue_tasks: overdue_tasks(state, now, id => name_of(people, id)),
  }
}

fn booking_view(people: Members, assignment: Assignment) -> BookingView {
  BookingView {
    editor: name_of(people, assignment.editor_id),
    story: assignment.story_id,
    task: assignment.task,
    starts_at: assignment.starts_at,
    ends_at: assignment.ends_at,
  }
}
