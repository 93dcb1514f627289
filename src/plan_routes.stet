// The route that shows the plan, and proposes the pages to let slip.
import json { Json }
import server/http { Request }
import server/members { Members }
import server/verbs { Verbs }
import ./access { AtLeastWriter }
import ./night { Night, Obstacle }
import ./page { Page }
import ./plan { Plan, planning_limits }
import ./state { database, State }
import ./task { Task }
import ./timetable { Booking }
import ./views { name_of }

pub fn add_routes(edit router: http.Router<Text>) {
  router.with(planning_limits, group => group.read("GET /plan", show))
}

type Outlook = empty | ready | slipped | on_time | let_slip

data Forecast {
  id: Text,
  name: Text,
  closes_at: Moment,
  outlook: Outlook,
  ready_at: Moment? = none,  // for a page that's on time
  reason: Obstacle? = none,  // for one to let slip
}

data BookingView { editor: Text, story: Text, task: Task, starts_at: Moment, ends_at: Moment }

data PlanView is Json {
  let_slip: List<Forecast>,
  pages: List<Forecast>,
  bookings: List<BookingView>,
}

fn show(_: AtLeastWriter, request: Request) -> PlanView {
  // Reading the state first means that everyone it names is among the members.
  (state, people, now) = (database.state(), database.members(), Clock.now())
  request.compute(() => plan_view(state, people, now))
}

fn plan_view(state: State, people: Members, now: Moment) -> PlanView {
  Plan { night, timetable } = Plan(state, now)
  bookings = timetable.bookings(night)
  pages = List.filled_by(night.pages.size, position => {
    page = state.pages.get(night.pages[position].id) else panic("the night is made of these pages")
    forecast(night, position, page, bookings)
  })

  PlanView {
    let_slip: pages.filter(page => page.outlook is :let_slip),
    pages,
    bookings: bookings.map(booking => BookingView {
      editor: name_of(people, night.editor_ids[night.slots[booking.slot].editor]),
      story: night.jobs[booking.job].story_id,
      task: night.jobs[booking.job].task,
      starts_at: booking.starts_at,
      ends_at: booking.ends_at,
    }),
  }
}

fn forecast(night: Night, position: Size, page: Page, bookings: [Booking]) -> Forecast {
  work = night.pages[position]
  slip = Forecast { id: work.id, name: page.name, closes_at: page.closes_at, outlook: :let_slip }
  if page.stories.is_empty() { return Forecast { ..slip, outlook: :empty } }
  if page.is_done() { return Forecast { ..slip, outlook: :ready } }
  if page.has_slipped { return Forecast { ..slip, outlook: :slipped } }
  if night.obstacle(work) is some(reason) { return Forecast { ..slip, reason } }

  var ends = bookings.filter(it => night.jobs[it.job].page == position).map(it => it.ends_at)
  if ends.size < work.jobs.size { return Forecast { ..slip, reason: :no_room } }
  if work.held_until is some(until) { ends.push(until) }
  Forecast { ..slip, outlook: :on_time, ready_at: ends.max() }
}
