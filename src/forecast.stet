// What the plan means for each page, and who is booked to do what.
import ./night { Night, Obstacle }
import ./page { Page }
import ./plan { Plan }
import ./state { State }
import ./task { Task }
import ./timetable { Booking }

pub type Outlook = empty | ready | slipped | on_time | let_slip

pub data Forecast {
  id: Text,
  name: Text,
  closes_at: Moment,
  outlook: Outlook,
  ready_at: Moment? = none,  // for a page that's on time
  reason: Obstacle? = none,  // for one to let slip
}

// `editor` is a member's id.
pub data Assignment { editor: Text, story: Text, task: Task, starts_at: Moment, ends_at: Moment }

// Pages are in order of their closing times, and assignments of their starts.
pub data Schedule { pages: List<Forecast>, assignments: List<Assignment> }

pub fn Schedule.new(state: State, now: Moment) -> Schedule {
  Plan { night, timetable } = Plan(state, now)
  bookings = timetable.bookings(night)
  pages = List.filled_by(night.pages.size, position => {
    page = state.pages.get(night.pages[position].id) else panic("the night is made of these pages")
    forecast(night, position, page, bookings)
  })

  Schedule { pages, assignments: bookings.map(booking => assignment(night, booking)) }
}

fn assignment(night: Night, booking: Booking) -> Assignment {
  Assignment {
    editor: night.editor_ids[night.slots[booking.slot].editor],
    story: night.jobs[booking.job].story_id,
    task: night.jobs[booking.job].task,
    starts_at: booking.starts_at,
    ends_at: booking.ends_at,
  }
}

fn forecast(night: Night, position: Size, page: Page, bookings: [Booking]) -> Forecast {
  work = night.pages[position]
  slip = Forecast { id: work.id, name: page.name, closes_at: page.closes_at, outlook: :let_slip }
  if page.stories.is_empty() { return Forecast { ..slip, outlook: :empty } }
  if page.is_done() { return Forecast { ..slip, outlook: :ready } }
  if page.has_slipped { return Forecast { ..slip, outlook: :slipped } }
  if night.obstacle(work) is some(reason) { return Forecast { ..slip, reason } }

  var ends = bookings.filter(it => night.jobs[it.job].page == position).map(it => it.ends_at)
  if ends.size < work.jobs.size { return Forecast { ..slip, reason: :no_room } }
  if work.held_until is some(until) { ends.push(until) }
  Forecast { ..slip, outlook: :on_time, ready_at: ends.max() }
}
