// What's proved of every timetable, however the planner arrived at it.
part of timetable

pub spec fn Timetable.is_sound(self, night: Night) -> Bool {
  opaque
  @queues.size == night.slots.size
    and @slot_of.size == night.jobs.size
    and (every slot, queue in @queues { queue.fits(night, night.slots[slot]) })
    and @lists_each_job_once()
    and @keeps_readings_apart(night)
}

// When another job could start, if these run from the slot's start with 15 seconds after each. It's
// in microseconds, since a Moment's sums are clamped.
spec fn start_after(entries: [Entry], slot: Slot) -> Int {
  slot.starts_at.micros() + entries.sum(entry => entry.cost.micros()) + entries.size * 15_000_000
}

// When the last of these jobs ends.
spec fn time_after(entries: [Entry], slot: Slot) -> Int { start_after(entries, slot) - 15_000_000 }

// How far a job pushes back those after it.
spec fn micros_for(cost: Cost) -> Int { cost.micros() + 15_000_000 }

// Each job takes as long as the slot's editor needs, and ends by its page's closing time and the
// end of the slot.
spec fn Queue.fits(self, night: Night, slot: Slot) -> Bool {
  @room.micros() == slot.ends_at.micros() - start_after(@entries, slot)
    and (@entries.is_empty() or time_after(@entries, slot) <= slot.ends_at.micros())
    and (every entry in @entries { entry.suits(night, slot) })
    and can_wait(@entries, night, slot, 0, 0)
}

spec fn Entry.suits(self, night: Night, slot: Slot) -> Bool {
  night.jobs.get(@job) is some(job) and job.page == @page and job.cost_for(slot) == @cost
}

// Whether the jobs from this position on would still be on time after a delay of so many
// microseconds.
spec fn can_wait(entries: [Entry], night: Night, slot: Slot, from: Size, delay: Int) -> Bool {
  every i in from..entries.size {
    night.is_in_time(entries[i].page, time_after(entries[..i + 1], slot) + delay)
  }
}

// The queues and `slot_of` agree.
spec fn Timetable.lists_each_job_once(self) -> Bool {
  (every slot, queue in @queues {
    every i, entry in queue.entries {
      entry.job < @slot_of.size
        and @slot_of[entry.job] == Size(slot)
        and every earlier in 0..i { queue.entries[earlier].job != entry.job }
    }
  })
    and every job, booked in @slot_of {
      if booked is some(slot) {
        slot < @queues.size and any entry in @queues[slot].entries { entry.job == job }
      }
    }
}

spec fn Timetable.editor_of(self, night: Night, job: Size) -> Size? {
  night.slots.get(try (try @slot_of.get(job)))?.editor
}

spec fn Timetable.keeps_readings_apart(self, night: Night) -> Bool {
  every job: Size, other: Size {
    if night.are_paired(job, other) and @editor_of(night, job) is some(editor) {
      @editor_of(night, other) != editor
    }
  }
}

// Whether the job could be booked there, and leave the timetable sound.
pub spec fn Timetable.has_room(self, night: Night, opening: Opening) -> Bool {
  night.slots.get(opening.slot) is some(slot)
    and night.jobs.get(opening.job) is some(job)
    and @queues.get(opening.slot) is some(queue)
    and queue.has_room(night, slot, opening.position, Entry {
      job: opening.job,
      page: job.page,
      cost: opening.cost,
    })
    and (if job.other_reading is some(other) {
      @editor_of(night, other) != slot.editor
    } else {
      true
    })
}

spec fn Queue.has_room(self, night: Night, slot: Slot, position: Size, entry: Entry) -> Bool {
  cost = entry.cost.micros()
  position <= @entries.size
    and entry.suits(night, slot)
    and start_after(@entries, slot) + cost <= slot.ends_at.micros()
    and night.is_in_time(entry.page, start_after(@entries[..position], slot) + cost)
    and can_wait(@entries, night, slot, position, micros_for(entry.cost))
}

// Whether these are the bookings of just the jobs that have a slot, and can all be carried out.
pub spec fn Timetable.is_listed_in(self, night: Night, bookings: [Booking]) -> Bool {
  (every it in bookings { @has_booking(night, it) })
    and (every it in bookings {
      every other in bookings { it.can_go_with(other) }
    })
    and every job, booked in @slot_of {
      booked is none or any it in bookings { it.job == job }
    }
}

pub spec fn Timetable.has_booking(self, night: Night, booking: Booking) -> Bool {
  booking.job < @slot_of.size and @slot_of[booking.job] == booking.slot and booking.fits(night)
}

pub spec fn Booking.fits(self, night: Night) -> Bool {
  night.slots.get(@slot) is some(slot)
    and night.jobs.get(@job) is some(job)
    and job.cost_for(slot) is some(cost)
    and @ends_at - @starts_at == cost
    and slot.starts_at <= @starts_at
    and @ends_at <= slot.ends_at
    and night.is_in_time(job.page, @ends_at.micros())
}

pub spec fn Booking.can_go_with(self, other: Booking) -> Bool {
  is_apart =
    @slot != other.slot or @ends_at + 15s <= other.starts_at or other.ends_at + 15s <= @starts_at
  self == other or (@job != other.job and is_apart)
}

// Whether these are the bookings of the queue's first jobs, one after another.
spec fn Queue.begins_with(self, night: Night, slot: Size, bookings: [Booking]) -> Bool {
  bookings.size <= @entries.size and every i, it in bookings {
    it.job == @entries[i].job
      and it.slot == slot
      and it.fits(night)
      and every earlier in 0..i { bookings[earlier].ends_at + 15s <= it.starts_at }
  }
}
