// Which jobs are done in which slot. Only whole pages are booked, and every job ends by its page's
// closing time and the end of its slot.
//
// A slot's jobs run back to back in the order of their pages, since no other order meets more
// closing times. So the only thing to choose is each job's slot.
import ./night { Night }

data Entry { job: Size, page: Size, cost: Duration }
data Queue { entries: List<Entry> = [], ends_at: Moment }

pub type Timetable {
  queues: List<Queue>,                // by slot
  pub readonly slot_of: List<Size?>,  // by job
  pub readonly pages: List<Size> = [],
}

pub fn Timetable.new(night: Night) -> Timetable {
  Timetable {
    queues: night.slots.map(slot => Queue { ends_at: slot.starts_at }),
    slot_of: List.filled<Size?>(night.jobs.size, none),
  }
}

// A place where a job could go.
pub data Opening { job: Size, slot: Size, cost: Duration, ends_at: Moment }

// Returns none if the slot's editor mustn't do the job, or it would make anything late.
pub fn Timetable.opening(self, night: Night, job: Size, slot: Size) -> Opening? {
  (editor, page) = (night.slots[slot].editor, night.jobs[job].page)
  cost = try night.jobs[job].costs[editor]
  var ends_at = @queues[slot].ends_at + cost
  if ends_at > night.slots[slot].ends_at { return none }

  if night.jobs[job].other_reading is some(other) and @slot_of[other] is some(other_slot) {
    if night.slots[other_slot].editor == editor { return none }
  }

  // The jobs of later pages would be pushed back.
  for entry in reverse @queues[slot].entries {
    if entry.page <= page { break }
    if ends_at > night.pages[entry.page].closes_at { return none }
    ends_at -= entry.cost
  }

  if ends_at <= night.pages[page].closes_at { Opening { job, slot, cost, ends_at } } else { none }
}

// Books each of the page's jobs in its opening with the lowest score. If one has no opening, this
// books nothing and returns false.
pub fn Timetable.add_page(edit self, night: Night, page: Size, score: fn(Opening) -> Int) -> Bool {
  for job in night.pages[page].jobs {
    var best: Opening? = none, lowest = 0
    for slot in 0..night.slots.size {
      opening = @opening(night, job, slot) else continue
      its_score = score(opening)
      if best is none or its_score < lowest {
        best = opening
        lowest = its_score
      }
    }

    chosen = best else {
      @remove_page(night, page)
      return false
    }

    @book(page, chosen)
  }

  @pages.push(page)
  true
}

fn Timetable.book(edit self, page: Size, opening: Opening) {
  edit queue = @queues[opening.slot]
  position = queue.entries.partition_point(entry => entry.page <= page)
  queue.entries.insert(position, Entry { job: opening.job, page, cost: opening.cost })
  queue.ends_at += opening.cost
  @slot_of[opening.job] = opening.slot
}

pub fn Timetable.remove_page(edit self, night: Night, page: Size) {
  @pages.retain(each => each != page)
  for job in night.pages[page].jobs {
    slot = @slot_of[job].take() else continue
    edit queue = @queues[slot]
    position = queue.entries.find_where(entry => entry.job == job) else panic("it's booked there")
    queue.ends_at -= queue.entries.remove(position).cost
  }
}

pub fn Timetable.first_job(self, slot: Size) -> Size? { @queues[slot].entries.first()?.job }

pub data Booking { job: Size, slot: Size, starts_at: Moment, ends_at: Moment }

// Returns every booking, the first to start first.
pub fn Timetable.bookings(self, night: Night) -> List<Booking> {
  var bookings = List<Booking>()
  for slot, queue in @queues {
    var starts_at = night.slots[slot].starts_at
    for entry in queue.entries {
      bookings.push(Booking { job: entry.job, slot, starts_at, ends_at: starts_at + entry.cost })
      starts_at += entry.cost
    }
  }

  bookings.sorted_by(booking => booking.starts_at)
}
