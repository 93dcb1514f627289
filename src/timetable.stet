// Which jobs are done in which slot. Only whole pages are booked, and every job ends by its page's
// closing time and the end of its slot.
//
// A slot's jobs run in the order of their pages, since no other order meets more closing times, and
// with just the time to ask between them. So the only thing to choose is each job's slot.
part sound_timetable

import ./night { Cost, Night, Slot, time_to_ask }

data Entry { job: Size, page: Size, cost: Cost }

// `room` is the longest job that the slot still has time for, after the time to ask for it.
data Queue { entries: List<Entry> = [], room: Duration }

pub type Timetable {
  queues: List<Queue>,                // by slot
  pub readonly slot_of: List<Size?>,  // by job
  pub readonly pages: List<Size> = [],
}

pub fn Timetable.new(night: Night) -> Timetable {
  claim result.is_sound(night)

  Timetable {
    queues: night.slots.map(slot => Queue { room: slot.ends_at - slot.starts_at }),
    slot_of: List.filled<Size?>(night.jobs.size, none),
  }
}

// A place where a job could go. `position` is in the slot's queue.
pub data Opening { job: Size, slot: Size, position: Size, cost: Cost, ends_at: Moment }

// Returns none if the slot's editor mustn't do the job, or it would make anything late.
pub fn Timetable.opening(self, night: Night, job: Size, slot: Size) -> Opening? {
  claim if @is_sound(night) and result is some(it) {
    it.job == job and it.slot == slot and @has_room(night, it)
  }

  claim if @is_sound(night) and result is not none {
    night.slots.get(slot) is some(free) and night.can_start(job, free)
  }

  (editor, page) = (night.slots[slot].editor, night.jobs[job].page)
  cost = try night.jobs[job].costs[editor]
  queue = @queues[slot]
  if cost > queue.room { return none }

  if night.jobs[job].other_reading is some(other) and @slot_of[other] is some(other_slot) {
    if night.slots[other_slot].editor == editor { return none }
  }

  // The jobs of later pages would be pushed back.
  var ends_at = night.slots[slot].ends_at - (queue.room - cost), position = queue.entries.size
  while position > 0 and queue.entries[position - 1].page > page {
    invariant if @is_sound(night) {
      ends_at.micros() == start_after(queue.entries[..position], night.slots[slot]) + cost.micros()
        and can_wait(queue.entries, night, night.slots[slot], position, micros_for(cost))
    }

    position -= 1
    entry = queue.entries[position]
    if ends_at > night.pages[entry.page].closes_at { return none }
    ends_at = ends_at - entry.cost - time_to_ask
  }

  if ends_at > night.pages[page].closes_at { return none }
  Opening { job, slot, position, cost, ends_at }
}

// Books each of the page's jobs in its opening with the lowest score. If one has no opening, this
// books nothing and returns false.
pub fn Timetable.add_page(edit self, night: Night, page: Size, score: fn(Opening) -> Int) -> Bool {
  claim if (old self).is_sound(night) { @is_sound(night) }

  for job in night.pages[page].jobs {
    var best: Opening? = none, lowest = 0
    for slot in 0..night.slots.size {
      invariant if @is_sound(night) and best is some(it) { @has_room(night, it) }

      opening = @opening(night, job, slot) else continue
      its_score = score(opening)
      if best is none or its_score < lowest {
        best = opening
        lowest = its_score
      }
    }

    chosen = best else {
      @remove_page(night, page)
      return false
    }

    @book(night, chosen)
  }

  @pages.push(page)
  true
}

fn Timetable.book(edit self, night: Night, opening: Opening) {
  require @slot_of[opening.job] is none
  claim if (old self).is_sound(night) and (old self).has_room(night, opening) { @is_sound(night) }

  entry = Entry { job: opening.job, page: night.jobs[opening.job].page, cost: opening.cost }
  @queues[opening.slot].insert(opening.position, entry)
  @slot_of[opening.job] = opening.slot
}

fn Queue.insert(edit self, position: Size, entry: Entry) {
  @entries.insert(position, entry)
  @room = @room - entry.cost - time_to_ask
}

pub fn Timetable.remove_page(edit self, night: Night, page: Size) {
  claim if (old self).is_sound(night) { @is_sound(night) }

  @pages.retain(each => each != page)
  for job in night.pages[page].jobs { @cancel(night, job) }
}

fn Timetable.cancel(edit self, night: Night, job: Size) {
  claim if (old self).is_sound(night) { @is_sound(night) }

  slot = @slot_of[job].take() else return
  edit queue = @queues[slot]
  position = queue.entries.find_where(entry => entry.job == job) else panic("it's booked there")
  queue.room = queue.room + time_to_ask + queue.entries.remove(position).cost
}

pub fn Timetable.first_job(self, slot: Size) -> Size? {
  claim every night: Night {
    if @is_sound(night) and result is some(job) {
      night.slots.get(slot) is some(free) and night.can_start(job, free)
    }
  }

  @queues[slot].entries.first()?.job
}

pub data Booking { job: Size, slot: Size, starts_at: Moment, ends_at: Moment }

// Returns every booking, the first to start first.
pub fn Timetable.bookings(self, night: Night) -> List<Booking> {
  claim if @is_sound(night) { @is_listed_in(night, result) }

  var bookings = List<Booking>()
  for slot, queue in @queues {
    invariant if @is_sound(night) {
      (every it in bookings { it.slot < slot and @has_booking(night, it) })
        and (every it in bookings {
          every other in bookings { it.can_go_with(other) }
        })
        and every job, booked in @slot_of {
          if booked is some(earlier) and earlier < slot {
            any it in bookings { it.job == job }
          }
        }
    }

    bookings.append(queue.bookings(night, slot))
  }

  bookings.sorted_by(booking => booking.starts_at)
}

fn Queue.bookings(self, night: Night, slot: Size) -> List<Booking> {
  claim if slot < night.slots.size and @fits(night, night.slots[slot]) {
    result.size == @entries.size and @begins_with(night, slot, result)
  }

  free = night.slots[slot]
  var bookings = List<Booking>(), starts_at = free.starts_at
  for done, entry in @entries {
    invariant if @fits(night, free) {
      bookings.size == done
        and @begins_with(night, slot, bookings)
        and (done == @entries.size or starts_at.micros() == start_after(@entries[..done], free))
        and every it in bookings { it.ends_at + 15s <= starts_at }
    }

    bookings.push(Booking { job: entry.job, slot, starts_at, ends_at: starts_at + entry.cost })
    starts_at = starts_at + entry.cost + time_to_ask
  }

  bookings
}
