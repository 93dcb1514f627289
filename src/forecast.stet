// What the plan means for each page, and who is booked to do what.
part true_schedule, proofs/forecast

import json { Json }
import ./night { is_free_by, is_in_by, is_over_by, Night, Obstacle }
import ./page { Page }
import ./plan { Plan }
import ./state { State }
import ./task { Progress, Task }
import ./timetable { Booking, Timetable }

pub type Outlook = empty | ready | slipped | on_time | let_slip

// Why to let a page slip. It has an Obstacle, or else the plan has no room for it.
pub type Reason = past_closing | nobody_in_time | copy_too_late | no_room
pub Reason is Json

table reason_for(obstacle: Obstacle) -> Reason {
  :past_closing   => :past_closing
  :nobody_in_time => :nobody_in_time
  :copy_too_late  => :copy_too_late
}

pub data Forecast {
  id: Text,
  name: Text,
  closes_at: Moment,
  outlook: Outlook,
  awaiting: Size,            // how many of its stories are still expected
  ready_at: Moment? = none,  // for a page that's on time
  reason: Reason? = none,    // for one to let slip
}

// A timetable's Booking, with ids in place of its positions in the Night.
pub data Assignment {
  editor_id: Text,
  story_id: Text,
  task: Task,
  starts_at: Moment,
  ends_at: Moment,
}

// Pages are in order of their closing times, and assignments of their starts.
pub data Schedule { plan: Plan, pages: List<Forecast>, assignments: List<Assignment> }

pub fn Schedule.new(state: State, now: Moment) -> Schedule {
  // If the plan says that a page will be on time, its work really fits the shifts.
  claim if state.is_valid() {
    result.can_be_done(state, now) and result.keeps_promises(state, now)
  }

  Plan { night, timetable } = Plan(state, now)
  bookings = timetable.bookings(night)
  assignments = bookings.map(booking => assignment(night, booking))
  pages = List.filled_by(night.pages.size, position => {
    page = state.pages.get(night.pages[position].id) else panic("the night is made of these pages")
    forecast(night, timetable, position, page, bookings)
  })

  schedule = Schedule { plan: Plan { night, timetable }, pages, assignments }
  proof schedule_is_true(state, schedule.plan.night, schedule.plan.timetable, bookings, schedule)
  schedule
}

fn assignment(night: Night, booking: Booking) -> Assignment {
  claim result.shows(booking, night)

  Assignment {
    editor_id: night.editor_ids[night.slots[booking.slot].editor],
    story_id: night.jobs[booking.job].story_id,
    task: night.jobs[booking.job].task,
    starts_at: booking.starts_at,
    ends_at: booking.ends_at,
  }
}

fn forecast(
  night: Night,
  timetable: Timetable,
  position: Size,
  page: Page,
  bookings: [Booking],
) -> Forecast {
  claim (result.outlook is :ready) == (not page.stories.is_empty() and page.is_done())
  claim if timetable.is_listed_in(night, bookings) { result.follows(night, position, bookings) }

  work = night.pages[position]
  slip = Forecast {
    id: work.id,
    name: page.name,
    closes_at: page.closes_at,
    outlook: :let_slip,
    awaiting: page.stories.count(story => not story.is_filed()),
  }

  if page.stories.is_empty() { return Forecast { ..slip, outlook: :empty } }
  if page.is_done() { return Forecast { ..slip, outlook: :ready } }
  if page.has_slipped { return Forecast { ..slip, outlook: :slipped } }
  if work.obstacle is some(it) { return Forecast { ..slip, reason: reason_for(it) } }
  if work.jobs.any(job => timetable.slot_of[job] is none) {
    return Forecast { ..slip, reason: :no_room }
  }

  var ends = bookings.filter(it => night.jobs[it.job].page == position).map(it => it.ends_at)
  if work.held_until is some(until) { ends.push(until) }
  ready_at = ends.max() else panic("a page that isn't done has a job or a task in hand")
  Forecast { ..slip, outlook: :on_time, ready_at }
}
