// Which jobs are done in which slot. Only whole pages are booked, and every job ends by its page's
// closing time and the end of its slot.
//
// A slot's jobs run in the order of their pages. Each starts as soon as its story is in and its
// editor has had time to ask.
part sound_timetable

import ./night { Cost, Night, Slot, time_to_ask }

data Entry { job: Size, page: Size, cost: Cost, ends_at: Moment }

// `room` is the slot's time that's left for another job, after the time to ask for it. Some of that
// may be spent waiting for copy, so a job that's no longer needn't fit.
data Queue { entries: List<Entry> = [], room: Duration }

pub type Timetable {
  queues: List<Queue>,                // by slot
  pub readonly slot_of: List<Size?>,  // by job
  pub readonly pages: List<Size> = [],
}

pub fn Timetable.new(night: Night) -> Timetable {
  claim result.is_sound(night)

  Timetable {
    queues: night.slots.map(slot => Queue { room: slot.ends_at - slot.starts_at }),
    slot_of: List.filled<Size?>(night.jobs.size, none),
  }
}

// A place where a job could go. `position` is in the slot's queue.
pub data Opening { job: Size, slot: Size, position: Size, cost: Cost, ends_at: Moment }

// Returns none if the slot's editor mustn't do the job, or it would make anything late.
pub fn Timetable.opening(self, night: Night, job: Size, slot: Size) -> Opening? {
  claim if @is_sound(night) and result is some(it) {
    it.job == job and it.slot == slot and @has_room(night, it)
  }

  (free, wanted, queue) = (night.slots[slot], night.jobs[job], @queues[slot])
  cost = try wanted.costs[free.editor]
  if cost > queue.room or @has_other_reading(night, job, free.editor) { return none }

  // The jobs of later pages would be pushed back, so it has to end in time for those.
  var ends_by = free.ends_at, position = queue.entries.size
  while position > 0 and queue.entries[position - 1].page > wanted.page {
    position -= 1
    entry = queue.entries[position]
    ends_by = min(ends_by, night.pages[entry.page].closes_at) - entry.cost - time_to_ask
  }

  starts_at = wanted.start_from(queue.free_at(free, position))
  if min(ends_by, night.pages[wanted.page].closes_at) - starts_at < cost { return none }
  Opening { job, slot, position, cost, ends_at: starts_at + cost }
}

fn Timetable.has_other_reading(self, night: Night, job: Size, editor: Size) -> Bool {
  night.jobs[job].other_reading is some(other)
    and @slot_of[other] is some(slot)
    and night.slots[slot].editor == editor
}

// When the slot's editor is ready for the job at this position.
fn Queue.free_at(self, slot: Slot, position: Size) -> Moment {
  if position == 0 { slot.starts_at } else { @entries[position - 1].ends_at + time_to_ask }
}

// Whether the slot's editor could do this job before their others, and leave every booked page on
// time. The job may be booked anywhere, or nowhere.
pub fn Timetable.can_go_first(self, night: Night, job: Size, slot: Size) -> Bool {
  claim if result {
    night.slots.get(slot) is some(free) and night.can_start(job, free)
  }

  (free, wanted) = (night.slots[slot], night.jobs[job])
  cost = wanted.costs[free.editor] else return false
  if not wanted.is_filed() or @has_other_reading(night, job, free.editor) { return false }

  var ends_at = free.starts_at + cost
  if ends_at > free.ends_at { return false }
  if @slot_of[job] is not none and ends_at > night.pages[wanted.page].closes_at { return false }
  for entry in @queues[slot].entries {
    if entry.job == job { continue }
    ends_at = night.jobs[entry.job].start_from(ends_at + time_to_ask) + entry.cost
    if ends_at > min(free.ends_at, night.pages[entry.page].closes_at) { return false }
  }

  true
}

// Books each of the page's jobs in its opening with the lowest score. If one has no opening, this
// books nothing and returns false.
pub fn Timetable.add_page(edit self, night: Night, page: Size, score: fn(Opening) -> Int) -> Bool {
  claim if (old self).is_sound(night) { @is_sound(night) }

  for job in night.pages[page].jobs {
    var best: Opening? = none, lowest = 0
    for slot in 0..night.slots.size {
      invariant if @is_sound(night) and best is some(it) { @has_room(night, it) }

      opening = @opening(night, job, slot) else continue
      its_score = score(opening)
      if best is none or its_score < lowest {
        best = opening
        lowest = its_score
      }
    }

    chosen = best else {
      @remove_page(night, page)
      return false
    }

    @book(night, chosen)
  }

  @pages.push(page)
  true
}

fn Timetable.book(edit self, night: Night, opening: Opening) {
  require @slot_of[opening.job] is none
  claim if (old self).is_sound(night) and (old self).has_room(night, opening) { @is_sound(night) }

  Opening { job, slot, position, cost, ends_at } = opening
  entry = Entry { job, page: night.jobs[job].page, cost, ends_at }
  @queues[slot].insert(night, night.slots[slot], position, entry)
  @slot_of[job] = slot
}

fn Queue.insert(edit self, night: Night, slot: Slot, position: Size, entry: Entry) {
  @entries.insert(position, entry)
  @room = @room - entry.cost - time_to_ask
  @retime(night, slot, from: position + 1)
}

fn Queue.remove(edit self, night: Night, slot: Slot, position: Size) {
  @room = @room + time_to_ask + @entries.remove(position).cost
  @retime(night, slot, from: position)
}

// Has each job from this position on start as soon as it can.
fn Queue.retime(edit self, night: Night, slot: Slot, from: Size) {
  for position in from..@entries.size {
    starts_at = night.jobs[@entries[position].job].start_from(@free_at(slot, position))
    @entries[position].ends_at = starts_at + @entries[position].cost
  }
}

pub fn Timetable.remove_page(edit self, night: Night, page: Size) {
  claim if (old self).is_sound(night) { @is_sound(night) }

  @pages.retain(each => each != page)
  for job in night.pages[page].jobs { @cancel(night, job) }
}

fn Timetable.cancel(edit self, night: Night, job: Size) {
  claim if (old self).is_sound(night) { @is_sound(night) }

  slot = @slot_of[job].take() else return
  edit queue = @queues[slot]
  position = queue.entries.find_where(entry => entry.job == job) else panic("it's booked there")
  queue.remove(night, night.slots[slot], position)
}

pub fn Timetable.first_job(self, slot: Size) -> Size? {
  claim every night: Night {
    if @is_sound(night) and result is some(job) and night.jobs.get(job)?.not_before is none {
      night.slots.get(slot) is some(free) and night.can_start(job, free)
    }
  }

  @queues[slot].entries.first()?.job
}

pub data Booking { job: Size, slot: Size, starts_at: Moment, ends_at: Moment }

// Returns every booking, the first to start first.
pub fn Timetable.bookings(self, night: Night) -> List<Booking> {
  claim if @is_sound(night) { @is_listed_in(night, result) }

  var bookings = List<Booking>()
  for slot, queue in @queues {
    invariant if @is_sound(night) {
      (every it in bookings { it.slot < slot and @has_booking(night, it) })
        and (every it in bookings {
          every other in bookings { it.can_go_with(other) }
        })
        and every job, booked in @slot_of {
          if booked is some(earlier) and earlier < slot {
            any it in bookings { it.job == job }
          }
        }
    }

    bookings.append(queue.bookings(night, slot))
  }

  bookings.sorted_by(booking => booking.starts_at)
}

fn Queue.bookings(self, night: Night, slot: Size) -> List<Booking> {
  claim if slot < night.slots.size and @fits(night, night.slots[slot]) {
    result.size == @entries.size and @begins_with(night, slot, result)
  }

  @entries.map(it => Booking {
    job: it.job,
    slot,
    starts_at: it.ends_at - it.cost,
    ends_at: it.ends_at,
  })
}
