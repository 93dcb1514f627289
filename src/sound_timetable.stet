// What's proved of every timetable, however the planner arrived at it.
part of timetable

pub spec fn Timetable.is_sound(self, night: Night) -> Bool {
  opaque
  @queues.size == night.slots.size
    and @slot_of.size == night.jobs.size
    and (every slot, queue in @queues { queue.fits(night, night.slots[slot]) })
    and @lists_each_job_once()
    and @keeps_readings_apart(night)
}

// Each job is in its place, and starts at least 15 seconds after those before it have ended.
spec fn Queue.fits(self, night: Night, slot: Slot) -> Bool {
  every i, entry in @entries {
    entry.fits(night, slot) and every earlier in 0..i { entry.follows(@entries[earlier]) }
  }
}

spec fn Entry.follows(self, earlier: Entry) -> Bool {
  earlier.ends_at + 15_000_000 + @cost.micros() <= @ends_at
}

// The job takes as long as the slot's editor needs, waits for its copy, lies within the slot, and
// ends by its page's closing time.
spec fn Entry.fits(self, night: Night, slot: Slot) -> Bool {
  night.jobs.get(@job) is some(job)
    and job.page == @page
    and job.cost_for(slot) == @cost
    and job.start_from(slot.starts_at).micros() + @cost.micros() <= @ends_at
    and @ends_at <= slot.ends_at.micros()
    and night.is_in_time(@page, @ends_at)
}

// When a job has to end, in microseconds, for those from this position on to follow it in time.
spec fn must_end_by(entries: [Entry], night: Night, slot: Slot, position: Int) -> Int {
  claim result <= slot.ends_at.micros()
  decreases entries.size - position

  entry = entries.get(position) else return slot.ends_at.micros()
  closes_at = night.pages.get(entry.page)?.closes_at else slot.ends_at
  ends_by = min(must_end_by(entries, night, slot, position + 1), closes_at.micros())
  ends_by - entry.cost.micros() - 15_000_000
}

// A job that's on time ends soon enough for those after it.
proof fn has_time_to_spare(queue: Queue, night: Night, slot: Slot, position: Int) {
  claim if queue.fits(night, slot) and queue.entries.get(position) is some(entry) {
    entry.ends_at <= must_end_by(queue.entries, night, slot, position + 1)
  }

  decreases queue.entries.size - position

  if 0 <= position < queue.entries.size { has_time_to_spare(queue, night, slot, position + 1) }
}

// Whether the job would be on time at this position, and so would those after it.
spec fn Queue.has_time_at(
  self,
  night: Night,
  slot: Slot,
  position: Size,
  job: Job,
  cost: Cost,
) -> Bool {
  if position > @entries.size { return false }
  free_at = if position == 0 {
    slot.starts_at.micros()
  } else {
    @entries[position - 1].ends_at + 15_000_000
  }

  ends_at = max(free_at, job.not_before?.micros() else free_at) + cost.micros()
  night.is_in_time(job.page, ends_at) and ends_at <= must_end_by(@entries, night, slot, position)
}

// Whether the jobs from this position on would still be on time if they waited until `free_at`.
spec fn Queue.can_follow(self, night: Night, slot: Slot, from: Size, free_at: Int) -> Bool {
  @fits(night, slot)
    and slot.starts_at.micros() <= free_at
    and (from == @entries.size or free_at - 15_000_000 <= must_end_by(@entries, night, slot, from))
}

// Whether the two have the same jobs, and the same times outside these positions.
spec fn differ_only_between(entries: [Entry], others: [Entry], from: Int, to: Int) -> Bool {
  entries.size == others.size and every i, entry in entries {
    (entry.job, entry.page, entry.cost) == (others[i].job, others[i].page, others[i].cost)
      and (from <= i < to or entry.ends_at == others[i].ends_at)
  }
}

// Whether the jobs between these positions are on time, one after another, from `free_at` on.
spec fn run_between(
  entries: [Entry],
  night: Night,
  slot: Slot,
  from: Size,
  to: Int,
  free_at: Int,
) -> Bool {
  to <= entries.size and every i in from..to {
    entries[i].fits(night, slot)
      and free_at + entries[i].cost.micros() <= entries[i].ends_at
      and every earlier in from..i { entries[i].follows(entries[earlier]) }
  }
}

// The queues and `slot_of` agree.
spec fn Timetable.lists_each_job_once(self) -> Bool {
  (every slot, queue in @queues {
    every i, entry in queue.entries {
      entry.job < @slot_of.size
        and @slot_of[entry.job] == Size(slot)
        and every earlier in 0..i { queue.entries[earlier].job != entry.job }
    }
  })
    and every job, booked in @slot_of {
      if booked is some(slot) {
        slot < @queues.size and any entry in @queues[slot].entries { entry.job == job }
      }
    }
}

spec fn Timetable.editor_of(self, night: Night, job: Size) -> Size? {
  night.slots.get(try (try @slot_of.get(job)))?.editor
}

spec fn Timetable.keeps_readings_apart(self, night: Night) -> Bool {
  every job: Size, other: Size {
    if night.are_paired(job, other) and @editor_of(night, job) is some(editor) {
      @editor_of(night, other) != editor
    }
  }
}

// Whether the job could be booked there, and leave the timetable sound.
pub spec fn Timetable.has_room(self, night: Night, opening: Opening) -> Bool {
  night.slots.get(opening.slot) is some(slot)
    and night.jobs.get(opening.job) is some(job)
    and @queues.get(opening.slot) is some(queue)
    and queue.has_room(night, slot, opening.position, Entry {
      job: opening.job,
      page: job.page,
      cost: opening.cost,
      ends_at: opening.ends_at,
    })
    and (if job.other_reading is some(other) {
      @editor_of(night, other) != slot.editor
    } else {
      true
    })
}

spec fn Queue.has_room(self, night: Night, slot: Slot, position: Size, entry: Entry) -> Bool {
  position <= @entries.size
    and entry.fits(night, slot)
    and (position == 0 or entry.follows(@entries[position - 1]))
    and entry.ends_at <= must_end_by(@entries, night, slot, position)
}

// Whether these are the bookings of just the jobs that have a slot, and can all be carried out.
pub spec fn Timetable.is_listed_in(self, night: Night, bookings: [Booking]) -> Bool {
  (every it in bookings { @has_booking(night, it) })
    and (every it in bookings {
      every other in bookings { it.can_go_with(other) }
    })
    and every job, booked in @slot_of {
      booked is none or any it in bookings { it.job == job }
    }
}

pub spec fn Timetable.has_booking(self, night: Night, booking: Booking) -> Bool {
  booking.job < @slot_of.size and @slot_of[booking.job] == booking.slot and booking.fits(night)
}

pub spec fn Booking.fits(self, night: Night) -> Bool {
  night.slots.get(@slot) is some(slot)
    and night.jobs.get(@job) is some(job)
    and job.cost_for(slot) is some(cost)
    and @ends_at - @starts_at == cost
    and job.start_from(slot.starts_at) <= @starts_at
    and @ends_at <= slot.ends_at
    and night.is_in_time(job.page, @ends_at.micros())
}

pub spec fn Booking.can_go_with(self, other: Booking) -> Bool {
  is_apart =
    @slot != other.slot or @ends_at + 15s <= other.starts_at or other.ends_at + 15s <= @starts_at
  self == other or (@job != other.job and is_apart)
}

// Whether these are the bookings of the queue's first jobs, one after another.
spec fn Queue.begins_with(self, night: Night, slot: Size, bookings: [Booking]) -> Bool {
  bookings.size <= @entries.size and every i, it in bookings {
    it.job == @entries[i].job
      and it.slot == slot
      and it.fits(night)
      and every earlier in 0..i { bookings[earlier].ends_at + 15s <= it.starts_at }
  }
}
