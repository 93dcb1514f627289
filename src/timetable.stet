// Which jobs are done in which slot. Only whole pages are booked, and every job ends by its page's
// closing time and the end of its slot.
//
// Each job starts as soon as its story is in and its editor has had time to ask. When all the copy
// is in, a slot's jobs run in the order of their pages, since no other order meets more closing
// times. Until then, a later page's job may go first, and use time that would be spent waiting.
part sound_timetable

import ./night { Cost, Job, Night, Slot, time_to_ask }

// A time in microseconds. A Moment's sums are clamped, which would slow the search's inner loops.
type Micros = Int

const gap = time_to_ask.micros()

data Entry { job: Size, page: Size, cost: Cost, ends_at: Micros }

// `room` is the slot's time that's left for another job, after the time to ask for it. Some of that
// may be spent waiting for copy, so a job that's no longer needn't fit.
data Queue { entries: List<Entry> = [], room: Duration }

pub type Timetable {
  queues: List<Queue>,                // by slot
  pub readonly slot_of: List<Size?>,  // by job
  pub readonly pages: List<Size> = [],
}

pub fn Timetable.new(night: Night) -> Timetable {
  claim result.is_sound(night)

  Timetable {
    queues: night.slots.map(slot => Queue { room: slot.ends_at - slot.starts_at }),
    slot_of: List.filled<Size?>(night.jobs.size, none),
  }
}

// Books these jobs one after another, each in its slot from `slots`. Of `pages`, it keeps those
// whose jobs all fit that way.
pub fn Timetable.in_order(night: Night, pages: [Size], jobs: [Size], slots: [Size?]) -> Timetable {
  claim result.is_sound(night)

  var timetable = Timetable(night)
  for job in jobs {
    if slots[job] is some(slot) and pages.has(night.jobs[job].page) {
      timetable.book(night, timetable.opening_at_end(night, job, slot) else continue)
    }
  }

  for page in pages {
    if night.pages[page].jobs.all(job => timetable.slot_of[job] is not none) {
      timetable.pages.push(page)
    } else {
      timetable.remove_page(night, page)
    }
  }

  timetable
}

// A place where a job could go. `position` is in the slot's queue.
pub data Opening { job: Size, slot: Size, position: Size, cost: Cost, ends_at: Micros }

// Returns none if the slot's editor mustn't do the job, or it would make anything late.
pub inline fn Timetable.opening(self, night: Night, job: Size, slot: Size) -> Opening? {
  claim if @is_sound(night) and result is some(it) {
    it.job == job and it.slot == slot and @has_room(night, it)
  }

  (free, wanted, queue) = (night.slots[slot], night.jobs[job], @queues[slot])
  cost = try wanted.costs[free.editor]
  if cost > queue.room or @has_other_reading(night, job, free.editor) { return none }

  position = try if night.awaits_copy {
    queue.best_position(night, free, wanted, cost)
  } else {
    queue.position_by_page(night, free, wanted, cost)
  }

  Opening {
    job,
    slot,
    position,
    cost,
    ends_at: end_of(wanted, cost, queue.free_at(free, position)),
  }
}

fn Timetable.opening_at_end(self, night: Night, job: Size, slot: Size) -> Opening? {
  claim if @is_sound(night) and result is some(it) { @has_room(night, it) }

  (free, wanted, queue) = (night.slots[slot], night.jobs[job], @queues[slot])
  (cost, position) = (try wanted.costs[free.editor], queue.entries.size)
  ends_at = end_of(wanted, cost, queue.free_at(free, position))
  if ends_at > min(free.ends_at.micros(), closing(night, wanted.page)) { return none }
  if @has_other_reading(night, job, free.editor) { return none }
  Opening { job, slot, position, cost, ends_at }
}

// This is the only position worth trying when all the copy is in.
inline fn Queue.position_by_page(self, night: Night, slot: Slot, job: Job, cost: Cost) -> Size? {
  claim if result is some(at) { @has_time_at(night, slot, at, job, cost) }

  var position = @entries.size, ends_by = slot.ends_at.micros()
  while position > 0 and @entries[position - 1].page > job.page {
    invariant position <= @entries.size and ends_by == must_end_by(@entries, night, slot, position)

    position -= 1
    entry = @entries[position]
    ends_by = entry.needs_editor_by(night, ends_by)
    if ends_by < entry.start() + cost.micros() { return none }
  }

  ends_at = end_of(job, cost, @free_at(slot, position))
  if ends_at <= min(ends_by, closing(night, job.page)) { position } else { none }
}

// Of the positions where it fits, the job takes the first whose entry gives way, or else the last.
fn Queue.best_position(self, night: Night, slot: Slot, job: Job, cost: Cost) -> Size? {
  claim if result is some(at) { @has_time_at(night, slot, at, job, cost) }

  var position = @entries.size, ends_by = slot.ends_at.micros(), best: Size? = none
  loop {
    invariant position <= @entries.size and ends_by == must_end_by(@entries, night, slot, position)

    ends_at = end_of(job, cost, @free_at(slot, position))
    if ends_at <= min(ends_by, closing(night, job.page))
        and (best is none or @entries[position].gives_way(ends_at - cost.micros(), job.page)) {
      best = position
    }

    if position == 0 { return best }
    position -= 1
    ends_by = @entries[position].needs_editor_by(night, ends_by)
  }
}

fn closing(night: Night, page: Size) -> Micros { night.pages[page].closes_at.micros() }

// When the job would end, for an editor who's ready for it at `free_at`.
fn end_of(job: Job, cost: Cost, free_at: Micros) -> Micros {
  max(free_at, job.not_before?.micros() else free_at) + cost.micros()
}

fn Entry.start(self) -> Micros { @ends_at - @cost.micros() }

// An entry gives way to a job that could start sooner, or as soon and for an earlier page.
fn Entry.gives_way(self, starts_at: Micros, page: Size) -> Bool {
  starts_at < @start() or (starts_at == @start() and page < @page)
}

// When the job before this one has to end, for this one to be on time and end by `ends_by`.
fn Entry.needs_editor_by(self, night: Night, ends_by: Micros) -> Micros {
  min(ends_by, closing(night, @page)) - @cost.micros() - gap
}

fn Timetable.has_other_reading(self, night: Night, job: Size, editor: Size) -> Bool {
  night.jobs[job].other_reading is some(other)
    and @slot_of[other] is some(slot)
    and night.slots[slot].editor == editor
}

// When the slot's editor is ready for the job at this position.
fn Queue.free_at(self, slot: Slot, position: Size) -> Micros {
  if position == 0 { slot.starts_at.micros() } else { @entries[position - 1].ends_at + gap }
}

// Whether the slot's editor could do this job before their others, and leave every booked page on
// time. The job may be booked anywhere, or nowhere. It may only be late itself if it isn't booked,
// and its page can't be saved.
pub fn Timetable.can_go_first(self, night: Night, job: Size, slot: Size) -> Bool {
  claim if result {
    night.slots.get(slot) is some(free) and night.can_start(job, free)
  }

  (free, wanted) = (night.slots[slot], night.jobs[job])
  cost = wanted.costs[free.editor] else return false
  if not wanted.is_filed() or @has_other_reading(night, job, free.editor) { return false }

  var ends_at = free.starts_at.micros() + cost.micros()
  must_be_on_time = @slot_of[job] is not none or night.pages[wanted.page].can_be_saved()
  if must_be_on_time and ends_at > closing(night, wanted.page) { return false }
  for entry in @queues[slot].entries {
    if entry.job == job { continue }
    ends_at = end_of(night.jobs[entry.job], entry.cost, ends_at + gap)
    if ends_at > closing(night, entry.page) { return false }
  }

  ends_at <= free.ends_at.micros()
}

// Books each of the page's jobs in its opening with the lowest score. If one has no opening, this
// books nothing and returns false.
pub fn Timetable.add_page(edit self, night: Night, page: Size, score: fn(Opening) -> Int) -> Bool {
  claim if (old self).is_sound(night) { @is_sound(night) }

  closes_at = night.pages[page].closes_at
  for job in night.pages[page].jobs {
    var best: Opening? = none, lowest = 0
    for slot in 0..night.slots.size {
      invariant if @is_sound(night) and best is some(it) { @has_room(night, it) }

      if night.slots[slot].starts_at >= closes_at { continue }
      opening = @opening(night, job, slot) else continue
      its_score = score(opening)
      if best is none or its_score < lowest {
        best = opening
        lowest = its_score
      }
    }

    chosen = best else {
      @remove_page(night, page)
      return false
    }

    @book(night, chosen)
  }

  @pages.push(page)
  true
}

fn Timetable.book(edit self, night: Night, opening: Opening) {
  require @slot_of[opening.job] is none
  claim if (old self).is_sound(night) and (old self).has_room(night, opening) { @is_sound(night) }

  Opening { job, slot, position, cost, ends_at } = opening
  entry = Entry { job, page: night.jobs[job].page, cost, ends_at }
  @queues[slot].insert(night, night.slots[slot], position, entry)
  @slot_of[job] = slot
}

fn Queue.insert(edit self, night: Night, slot: Slot, position: Size, entry: Entry) {
  claim if (old self).fits(night, slot) and (old self).has_room(night, slot, position, entry) {
    @fits(night, slot)
  }

  claim @entries.size == (old @entries).size + 1 and @entries[position].job == entry.job
  claim every i, it in old @entries {
    @entries[if i < position { i } else { i + 1 }].job == it.job
  }

  @retime(night, slot, position, entry.ends_at + gap)
  @entries.insert(position, entry)
  @room = @room - entry.cost - time_to_ask
}

// Has each job from this position on start as soon as it can, for an editor who's ready at
// `free_at`.
fn Queue.retime(edit self, night: Night, slot: Slot, from: Size, free_at: Micros) {
  require from <= @entries.size
  spec was = old @entries
  spec has_time = (old self).can_follow(night, slot, from, free_at)
  claim differ_only_between(@entries, was, from, was.size)
  claim if has_time { run_between(@entries, night, slot, from, was.size, free_at) }

  var next = free_at
  for position in from..@entries.size {
    invariant if has_time {
      run_between(@entries, night, slot, from, position, free_at)
        and free_at <= next
        and (every i in from..position { @entries[i].ends_at + 15_000_000 <= next })
        and (position == was.size or next - 15_000_000 <= must_end_by(was, night, slot, position))
    }

    proof has_time_to_spare(old self, night, slot, position)
    edit entry = @entries[position]
    entry.ends_at = end_of(night.jobs[entry.job], entry.cost, next)
    next = entry.ends_at + gap
  }
}

pub fn Timetable.remove_page(edit self, night: Night, page: Size) {
  claim if (old self).is_sound(night) { @is_sound(night) }

  @pages.retain(each => each != page)
  used = Set.of(night.pages[page].jobs.filter_map(job => @slot_of[job]))
  for job in night.pages[page].jobs { @cancel(night, job) }
  for slot in used { @close_up(night, slot) }
}

// Moves a slot's jobs up, into the time of any that were canceled.
fn Timetable.close_up(edit self, night: Night, slot: Size) {
  claim if (old self).is_sound(night) { @is_sound(night) }

  free = night.slots[slot]
  edit queue = @queues[slot]
  proof has_time_to_spare(queue, night, free, 0)
  queue.retime(night, free, 0, free.starts_at.micros())
}

fn Timetable.cancel(edit self, night: Night, job: Size) {
  claim if (old self).is_sound(night) { @is_sound(night) }

  slot = @slot_of[job].take() else return
  edit queue = @queues[slot]
  position =
    queue.entries.find_last_where(entry => entry.job == job) else panic("it's booked there")
  queue.room = queue.room + time_to_ask + queue.entries.remove(position).cost
}

pub fn Timetable.first_job(self, slot: Size) -> Size? {
  claim every night: Night {
    if @is_sound(night) and result is some(job) and night.jobs.get(job)?.not_before is none {
      night.slots.get(slot) is some(free) and night.can_start(job, free)
    }
  }

  @queues[slot].entries.first()?.job
}

pub fn Timetable.jobs_in(self, slot: Size) -> List<Size> { @queues[slot].entries.map(it => it.job) }

pub data Booking { job: Size, slot: Size, starts_at: Moment, ends_at: Moment }

// Returns every booking, the first to start first.
pub fn Timetable.bookings(self, night: Night) -> List<Booking> {
  claim if @is_sound(night) { @is_listed_in(night, result) }

  var bookings = List<Booking>()
  for slot, queue in @queues {
    invariant if @is_sound(night) {
      (every it in bookings { it.slot < slot and @has_booking(night, it) })
        and (every it in bookings {
          every other in bookings { it.can_go_with(other) }
        })
        and every job, booked in @slot_of {
          if booked is some(earlier) and earlier < slot {
            any it in bookings { it.job == job }
          }
        }
    }

    bookings.append(queue.bookings(night, slot))
  }

  bookings.sorted_by(booking => booking.starts_at)
}

fn Queue.bookings(self, night: Night, slot: Size) -> List<Booking> {
  claim if slot < night.slots.size and @fits(night, night.slots[slot]) {
    result.size == @entries.size and @begins_with(night, slot, result)
  }

  @entries.map(it => Booking {
    job: it.job,
    slot,
    starts_at: moment(it.start()),
    ends_at: moment(it.ends_at),
  })
}

fn moment(time: Micros) -> Moment {
  Moment.checked_from_micros(time) else panic("a booking lies within a shift")
}
