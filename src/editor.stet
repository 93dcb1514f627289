// An editor's shifts and pace, and when they last finished a task.
import error
import json { Json }
import server/store
import ./pace { Pace }
import ./story { WordCount }
import ./task { Hold, Task }

pub const max_shifts = 12

pub data Shift { starts_at: Moment, ends_at: Moment }
  where starts_at < ends_at, "must end after it starts"

pub Shift is Json

pub type Editor {
  pub readonly shifts: List<Shift> = [],
  pub readonly reading_pace: Pace = Pace(500, 10m),
  pub readonly headline_pace: Pace = Pace(1, 3m),
  pub readonly last_finished_at: Moment? = none,
}
  // The shifts are in order, with a gap after each.
  // allow(slow-guard): an editor has at most 12 shifts
  claim every j in 0..@shifts.size {
    every i in 0..j { @shifts[i].ends_at < @shifts[j].starts_at }
  }

pub Editor is store.Row

// Returns an editor who has no shifts, and whose pace hasn't been measured.
pub fn Editor.new() -> Editor { Editor {} }

pub fn Editor.set_shifts(edit self, shifts: [Shift]) {
  claim (@reading_pace, @headline_pace) == (old @reading_pace, old @headline_pace)
  claim if succeeds { is_permutation(@shifts, shifts) }

  if shifts.size > max_shifts {
    fail error.bad_request("An editor has at most {max_shifts} shifts.", code: "too_many_shifts")
  }

  in_order = shifts.sorted_by(shift => shift.starts_at)
  for i in 1..in_order.size {
    if in_order[i].starts_at <= in_order[i - 1].ends_at {
      fail error.bad_request("List shifts that touch or overlap as one.", code: "shifts_overlap")
    }
  }

  @shifts = in_order
}

pub fn Editor.estimate(self, task: Task, words: WordCount) -> Duration {
  spec seconds = match task {
    :first_reading | :second_reading => @reading_pace.seconds_for(words)
    :headline => @headline_pace.seconds_for(1)
  }

  // It comes from this editor's pace for that kind of task, and for a reading, from the words. No
  // Duration is longer than 1 << 60 microseconds, which is 36,000 years.
  claim result.micros() == min(seconds * 1_000_000, 1 << 60)
  claim result >= 1s
  claim never panics

  if task.is_reading() {
    @reading_pace.rate().time_for(words)
  } else {
    @headline_pace.rate().time_for(1)
  }
}

// Whether no task is estimated to take this editor longer than the other.
pub spec fn Editor.is_as_quick_as(self, other: Editor) -> Bool {
  every task: Task, words: WordCount { @estimate(task, words) <= other.estimate(task, words) }
}

// A measurement goes to the pace for its own kind of task, and changes nothing else.
spec fn Editor.has_measured(
  self,
  earlier: Editor,
  task: Task,
  words: WordCount,
  took: Duration,
) -> Bool {
  @shifts == earlier.shifts and match task {
    :first_reading | :second_reading => @reading_pace.follows(earlier.reading_pace, words, took)
      and @headline_pace == earlier.headline_pace
    :headline => @headline_pace.follows(earlier.headline_pace, 1, took)
      and @reading_pace == earlier.reading_pace
  }
}

// Whether finishing this task now has added its time to the pace. Nothing changes if their shift
// has ended, or if it's done by its `due_at` and would slow them.
pub spec fn Editor.has_timed(
  self,
  earlier: Editor,
  task: Task,
  words: WordCount,
  hold: Hold,
  now: Moment,
) -> Bool {
  took = now - hold.given_at
  would_slow = match task {
    :first_reading | :second_reading => earlier.reading_pace.would_be_slowed_by(words, took)
    :headline => earlier.headline_pace.would_be_slowed_by(1, took)
  }

  if now > hold.shift_ends_at or (now <= hold.due_at and would_slow) {
    (@shifts, @reading_pace, @headline_pace)
      == (earlier.shifts, earlier.reading_pace, earlier.headline_pace)
  } else {
    @has_measured(earlier, task, words, took)
  }
}

// Times a task that they're finishing now, and records that if it counts toward their pace.
pub fn Editor.time_task(edit self, task: Task, words: WordCount, hold: Hold, now: Moment) {
  claim @has_timed(old self, task, words, hold, now)
  claim if now <= hold.due_at { @is_as_quick_as(old self) }

  // Once their shift is over, the time may include a class, so it says nothing about their pace.
  if hold.has_lapsed(now) { return }

  var measured = copy self
  measured.record(task, words, now - hold.given_at)

  // A task that's done by its `due_at` never slows them. It otherwise could, since its estimate was
  // rounded up, and since it may push out a quicker sample.
  if now > hold.due_at or not measured.is_slower_than(self) { self = measured }
}

pub fn Editor.record(edit self, task: Task, words: WordCount, took: Duration) {
  claim @has_measured(old self, task, words, took)

  if task.is_reading() { @reading_pace.record(words, took) } else { @headline_pace.record(1, took) }
}

fn Editor.is_slower_than(self, other: Editor) -> Bool {
  @reading_pace.is_slower_than(other.reading_pace)
    or @headline_pace.is_slower_than(other.headline_pace)
}

pub fn Editor.note_finish(edit self, now: Moment) { @last_finished_at = now }

pub fn Editor.forget_pace(edit self) {
  self = Editor { shifts: @shifts, last_finished_at: @last_finished_at }
}

// Returns the shift that has begun by `from` and lasts until `to`.
pub fn Editor.shift_covering(self, from: Moment, to: Moment) -> Shift? {
  @shifts.first_where(shift => shift.starts_at <= from and to <= shift.ends_at)
}
