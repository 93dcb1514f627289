// The planner's claims speak of positions in a Night. These lemmas restate them by id.
part of forecast

spec fn Assignment.shows(self, booking: Booking, night: Night) -> Bool {
  night.slots.get(booking.slot) is some(slot)
    and night.jobs.get(booking.job) is some(job)
    and night.editor_ids.get(slot.editor) == @editor_id
    and (@story_id, @task, @starts_at, @ends_at)
      == (job.story_id, job.task, booking.starts_at, booking.ends_at)
}

spec fn Forecast.follows(self, night: Night, position: Size, bookings: [Booking]) -> Bool {
  night.pages.get(position)?.id == @id
    and (@outlook is not :on_time
      or (@ready_at is some(time) and is_done_by(night, position, bookings, time)))
}

spec fn is_done_by(night: Night, position: Size, bookings: [Booking], time: Moment) -> Bool {
  night.pages.get(position) is some(work)
    and time <= work.closes_at
    and (work.held_until else time) <= time
    and every job in work.jobs {
      night.jobs.get(job)?.page != position
        or any it in bookings { it.job == job and it.ends_at <= time }
    }
}

proof fn schedule_is_true(
  state: State,
  night: Night,
  timetable: Timetable,
  bookings: [Booking],
  schedule: Schedule,
) {
  require timetable.is_sound(night) and timetable.is_listed_in(night, bookings)
  require night.leaves_time_to_ask(state)
  require schedule.assignments.size == bookings.size and schedule.pages.size == night.pages.size
  require every i in 0..bookings.size { schedule.assignments[i].shows(bookings[i], night) }
  require every i in 0..night.pages.size { schedule.pages[i].follows(night, i, bookings) }
  claim if state.is_valid() and night.is_true_to(state) {
    schedule.can_be_done(state, night.now) and schedule.keeps_promises(state, night.now)
  }

  if state.is_valid() and night.is_true_to(state) {
    shown = schedule.assignments
    prove every i in 0..shown.size { shown[i].can_be_done(state, night.now) } by {
      booking_can_be_done(state, night, bookings[i], shown[i])
    }

    prove every i in 0..shown.size {
      every j in 0..shown.size { shown[i].can_go_with(shown[j]) }
    } by {
      bookings_go_together(state, night, timetable, bookings[i], bookings[j], shown[i], shown[j])
    }
  }
}

proof fn booking_can_be_done(state: State, night: Night, booking: Booking, shown: Assignment) {
  require state.is_valid()
    and night.is_true_to(state)
    and night.leaves_time_to_ask(state)
    and booking.fits(night)
    and shown.shows(booking, night)
  claim shown.can_be_done(state, night.now)
}

proof fn bookings_go_together(
  state: State,
  night: Night,
  timetable: Timetable,
  booking: Booking,
  other: Booking,
  shown: Assignment,
  other_shown: Assignment,
) {
  require night.is_true_to(state) and timetable.is_sound(night)
  require timetable.has_booking(night, booking)
    and timetable.has_booking(night, other)
    and booking.can_go_with(other)
  require shown.shows(booking, night) and other_shown.shows(other, night)
  claim shown.can_go_with(other_shown)
}
