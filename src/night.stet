// The night as the planner sees it at one moment: the work that's left, and the time for it.
// Everything here refers to everything else by its position in the Night's lists.
part true_night, proofs/night

import ./editor { Editor }
import ./page { Page }
import ./state { held_tasks_on, HeldTask, State }
import ./story { Story }
import ./task { Hold, Task }

// The plan leaves this long before each booking, for its editor to ask for the task.
pub const time_to_ask = 15s

// Two guesses, which are made again at every look: how much longer an overdue task will take, and
// how soon a late story will come in.
const overdue_task_needs = 1m
const late_story_needs = 1m

// The part of a shift that can still be booked.
pub data Slot { editor: Size, starts_at: Moment, ends_at: Moment }

pub type Cost = Duration where it > 0s

// A task that can be given to someone, once its story is in.
pub data Job {
  page: Size,
  story_id: Text,
  task: Task,
  costs: List<Cost?>,    // how long each editor would take, or none if they mustn't do it
  other_reading: Size?,  // the story's other reading, if that's a job too
  not_before: Moment?,   // the soonest that it may be booked, if its story is still expected
}

pub fn Job.is_filed(self) -> Bool { @not_before is none }

// When it would start, for an editor who's free at this time.
pub fn Job.start_from(self, free_at: Moment) -> Moment { max(free_at, @not_before else free_at) }

// What would keep a page from closing on time, even if it had the editors to itself.
pub type Obstacle = past_closing | nobody_in_time | copy_too_late

// The last two fields both ask whether each of the page's tasks has an editor in time. The planner
// has to leave every held task where it is, so `is_within_reach` asks that of the night's slots.
// The chief could release those of other pages, so `obstacle` asks it as if that had been done.
pub data PageWork {
  id: Text,
  closes_at: Moment,
  has_slipped: Bool,
  has_late_story: Bool,
  jobs: List<Size>,     // the longest first
  held_until: Moment?,  // when the tasks that editors have now should be done
  is_within_reach: Bool,
  obstacle: Obstacle?,
} where obstacle is not none or (held_until else closes_at) <= closes_at

// Whether it could still close on time, if the chief dropped other work or hurried its copy.
pub fn PageWork.can_be_saved(self) -> Bool {
  not @has_slipped and @obstacle is not some(:past_closing | :nobody_in_time)
}

pub data Night {
  now: Moment,
  editor_ids: List<Text>,
  slots: List<Slot>,
  pages: List<PageWork>,  // in order of their closing times
  jobs: List<Job>,
  awaits_copy: Bool,  // whether any story is still expected
}

// `asker` is the editor who's asking for a task just now, and so needs no time for that.
pub fn Night.new(state: State, now: Moment, asker: Str? = none) -> Night {
  claim result.now == now
  claim if state.is_valid() { result.is_true_to(state) }
  claim if asker is none { result.leaves_time_to_ask(state) }

  (editors, pages) = (state.editors.all().to_list(), state.open_pages())
  held = state.held_tasks()
  slots = slots_after(held, editors, now, asker)
  proof slots_are_free(state, held, editors, slots, now)

  var work = List<PageWork>(), jobs = List<Job>()
  for position, (id, page) in pages {
    invariant work.size == position and every i in 0..position {
      work[i].id == pages[i].0 and work[i].has_work_of(pages[i].1, i, jobs, now)
    }

    invariant every job in jobs {
      job.page < position and job.is_on(pages[job.page].1, editors, now)
    }

    invariant if state.is_valid() { are_distinct(jobs, 0) }

    first_job = jobs.size
    added = jobs_of(page, position, first_job, editors, now)
    proof stories_are_new(state, pages, position, jobs, editors, now)
    jobs.append(added)
    work.push(PageWork(id, page, position, first_job, jobs, slots, editors, now))
  }

  awaits_copy = jobs.any(job => not job.is_filed())
  Night { now, editor_ids: editors.map(((id, _)) => id), slots, pages: work, jobs, awaits_copy }
}

// The page's jobs are the last in `jobs`, and `slots` are the night's.
fn PageWork.new(
  take id: Text,
  page: Page,
  position: Size,
  first_job: Size,
  jobs: [Job],
  slots: [Slot],
  editors: [(Text, Editor)],
  now: Moment,
) -> PageWork {
  proved require first_job <= jobs.size and has_jobs_of(jobs[first_job..], page, position, now)
  claim result.id == old id and result.has_work_of(page, position, jobs, now)

  positions = List.filled_by<Size>(jobs.size - first_job, i => first_job + i)
  held = held_tasks_on(page)
  left = WorkLeft {
    jobs: jobs[first_job..],
    held_until: busy_until(held, now),
    closes_at: page.closes_at,
  }

  PageWork {
    id,
    closes_at: page.closes_at,
    has_slipped: page.has_slipped,
    has_late_story: page.stories.any(story => story.is_late(now)),
    jobs: positions,
    held_until: left.held_until,
    is_within_reach: left.has_editors_in(slots, job => job.start_from(now)),
    obstacle: left.find_obstacle(slots_after(held, editors, now, asker: none), now),
  }
}

// The editors' slots, if these are the only tasks that they hold.
fn slots_after(
  held: [HeldTask],
  editors: [(Text, Editor)],
  now: Moment,
  asker: Str?,
) -> List<Slot> {
  claim are_apart(result) and every slot in result { slot.is_free_after(held, editors, now) }
  claim if asker is none {
    every slot in result { slot.leaves_time_after(held, editors, now) }
  }

  var slots = List<Slot>()
  for position, (id, editor) in editors {
    invariant every slot in slots {
      slot.editor < position and slot.is_free_after(held, editors, now)
    }

    held_until = busy_until(held.filter(it => it.hold.editor == id), now)
    is_asking = asker == id
    free_at = if is_asking { held_until else now } else { asks_by(editor, held_until, now) }
    slots.append(slots_of(position, editor, free_at, is_asking))
  }

  slots
}

// When the editor should have asked for their next task. It counts from saved times, so that making
// the plan again doesn't start the wait over.
fn asks_by(editor: Editor, held_until: Moment?, now: Moment) -> Moment {
  var soonest = now
  if held_until is some(until) { soonest = max(soonest, until + time_to_ask) }
  if editor.last_finished_at is some(at) { soonest = max(soonest, at + time_to_ask) }
  soonest
}

fn slots_of(position: Size, editor: Editor, free_at: Moment, is_asking: Bool) -> List<Slot> {
  claim are_apart(result)
  claim every slot in result {
    slot.editor == position and slot.starts_at >= free_at and slot.is_in_shift(editor)
  }

  claim is_asking or every slot in result { slot.is_well_into_shift(editor) }

  slots = editor.shifts.map(shift => {
    has_arrived = is_asking and shift.starts_at <= free_at
    starts_at = if has_arrived { free_at } else { max(shift.starts_at + time_to_ask, free_at) }
    Slot { editor: position, starts_at, ends_at: shift.ends_at }
  })

  slots.filter(slot => slot.starts_at < slot.ends_at)
}

// When these tasks should be done, or none if their holds have all lapsed.
fn busy_until(held: [HeldTask], now: Moment) -> Moment? {
  claim if result is some(until) { until >= now }
  claim every it in held {
    now > it.hold.shift_ends_at or (result is some(until) and is_over_by(it.hold, until, now))
  }

  held.filter(it => not it.hold.has_lapsed(now)).map(it => expected_finish(it.hold, now)).max()
}

// An editor who's overdue isn't counted on after their shift.
fn expected_finish(hold: Hold, now: Moment) -> Moment {
  if now <= hold.due_at { hold.due_at } else { min(now + overdue_task_needs, hold.shift_ends_at) }
}

// The page is at `position` in the night, and its jobs will start at `first_job`.
fn jobs_of(
  page: Page,
  position: Size,
  first_job: Size,
  editors: [(Text, Editor)],
  now: Moment,
) -> List<Job> {
  claim are_distinct(result, first_job)
  claim has_jobs_of(result, page, position, now)
  claim every job in result { job.is_on(page, editors, now) }

  var jobs = List<Job>()
  longest_first = page.stories.sorted_by(story => -story.words)
  for done, story in longest_first {
    invariant every job in jobs { job.page == position and job.is_on(page, editors, now) }
    invariant every i, each in longest_first {
      every task: Task {
        has_job(jobs, each.id, task)
          == (i < done and task is not :headline and each.progress(task).is_open(now))
      }
    }

    (is_first_open, is_second_open) =
      (story.first_reading.is_open(now), story.second_reading.is_open(now))
    next = first_job + jobs.size
    if is_first_open {
      other: Size? = if is_second_open { next + 1 } else { none }
      jobs.push(Job(position, story, :first_reading, other, editors, now))
    }

    if is_second_open {
      other: Size? = if is_first_open { next } else { none }
      jobs.push(Job(position, story, :second_reading, other, editors, now))
    }
  }

  for done, story in page.stories {
    invariant every i, each in page.stories {
      every task: Task {
        has_job(jobs, each.id, task)
          == ((i < done or task is not :headline) and each.progress(task).is_open(now))
      }
    }

    if story.headlining.is_open(now) {
      jobs.push(Job(position, story, :headline, none, editors, now))
    }
  }

  jobs
}

fn Job.new(
  page: Size,
  story: Story,
  task: Task,
  other_reading: Size?,
  editors: [(Text, Editor)],
  now: Moment,
) -> Job {
  claim (result.page, result.story_id, result.task, result.other_reading)
    == (page, story.id, task, other_reading)
  claim result.has_costs_of(story, editors, now) and result.waits_for(story, now)

  costs = editors.map<Cost?>(((id, editor)) => {
    if story.could_go_to(task, id, now) { editor.estimate(task, story.words) } else { none }
  })

  not_before = arrival(story, now).map(at => at + time_to_ask)
  Job { page, story_id: story.id, task, costs, other_reading, not_before }
}

// When an expected story should come in.
fn arrival(story: Story, now: Moment) -> Moment? {
  if story.is_late(now) { now + late_story_needs } else { story.expected_at }
}

// What one page still needs, and by when.
data WorkLeft { jobs: [Job], held_until: Moment?, closes_at: Moment }

// Returns what would keep the page from being on time, even if it had all of these slots.
fn WorkLeft.find_obstacle(self, slots: [Slot], now: Moment) -> Obstacle? {
  claim if result is none and @held_until is some(until) { until <= @closes_at }

  if now > @closes_at { return :past_closing }
  if @has_editors_in(slots, job => job.start_from(now)) { return none }

  // It's the copy that's at fault if it would help to have every story in now.
  if @has_editors_in(slots, _ => now) { :copy_too_late } else { :nobody_in_time }
}

// Whether each task, taken by itself, could be done by the closing time. `soonest` says when a job
// may start.
fn WorkLeft.has_editors_in(self, slots: [Slot], soonest: fn(Job) -> Moment) -> Bool {
  (@held_until else @closes_at) <= @closes_at
    and @jobs.all(job => job.has_editors_in(slots, soonest(job), @closes_at))
}

fn Job.has_editors_in(self, slots: [Slot], from: Moment, deadline: Moment) -> Bool {
  needed = if @other_reading is none { 1 } else { 2 }
  var able = List<Size>()
  for slot in slots {
    cost = @costs[slot.editor] else continue
    ends_at = max(slot.starts_at, from) + cost
    if ends_at <= min(slot.ends_at, deadline) { able.push_unique(slot.editor) }
    if able.size == needed { return true }
  }

  false
}
