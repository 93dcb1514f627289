// The night as the planner sees it at one moment: the work that's left, and the time for it.
// Everything here refers to everything else by its position in the Night's lists.
import json { Json }
import ./editor { Editor }
import ./page { Page }
import ./story { Story }
import ./task { Hold, Task }

// The part of a shift that's still free.
pub data Slot { editor: Size, starts_at: Moment, ends_at: Moment }

pub type Cost = Duration where it > 0s

// A task that can be given to someone.
pub data Job {
  page: Size,
  story_id: Text,
  task: Task,
  costs: List<Cost?>,    // how long each editor would take, or none if they mustn't do it
  other_reading: Size?,  // the story's other reading, if that's a job too
}

pub data PageWork {
  id: Text,
  closes_at: Moment,
  has_slipped: Bool,
  jobs: List<Size>,     // the longest first
  held_until: Moment?,  // when the tasks that editors have now should be done
}

pub data Night {
  now: Moment,
  editor_ids: List<Text>,
  slots: List<Slot> = [],
  pages: List<PageWork> = [],  // in order of their closing times
  jobs: List<Job> = [],
}

pub spec fn Job.cost_for(self, slot: Slot) -> Cost? { try @costs.get(slot.editor) }

pub spec fn Night.is_in_time(self, page: Size, micros: Int) -> Bool {
  @pages.get(page) is some(work) and micros <= work.closes_at.micros()
}

// Whether these jobs are the two readings of a story.
pub spec fn Night.are_paired(self, job: Size, other: Size) -> Bool {
  job != other
    and @jobs.get(job) is some(first)
    and @jobs.get(other) is some(second)
    and first.other_reading == other
    and second.other_reading == job
}

pub fn Night.new(pages: [(Text, Page)], editors: [(Text, Editor)], now: Moment) -> Night {
  var night = Night { now, editor_ids: editors.map(((id, _)) => id) }
  var busy_until = Map<Text, Moment>()
  for (id, page) in pages.sorted_by(((_, page)) => page.closes_at) {
    holds = page.stories
      .flat_map(story => Task.all.filter_map(task => story.hold_on(task)))
      .filter(hold => not hold.has_lapsed(now))
    for hold in holds { busy_until[hold.editor] = expected_finish(hold, now) }

    first_job = night.jobs.size
    for story in page.stories.sorted_by(story => -story.words) {
      night.add_readings(story, editors)
    }

    for story in page.stories {
      night.add_job(story, :headline, editors, other_reading: none)
    }

    night.pages.push(PageWork {
      id,
      closes_at: page.closes_at,
      has_slipped: page.has_slipped,
      jobs: List.filled_by(night.jobs.size - first_job, i => first_job + i),
      held_until: holds.map(hold => expected_finish(hold, now)).max(),
    })
  }

  for position, (id, editor) in editors {
    for shift in editor.shifts {
      starts_at = max(shift.starts_at, busy_until.get(id) else now)
      if starts_at < shift.ends_at {
        night.slots.push(Slot { editor: position, starts_at, ends_at: shift.ends_at })
      }
    }
  }

  night
}

// An editor who's overdue is taken to need one more minute, but isn't counted on after their shift.
fn expected_finish(hold: Hold, now: Moment) -> Moment {
  if now <= hold.due_at { hold.due_at } else { min(now + 1m, hold.shift_ends_at) }
}

fn Night.add_readings(edit self, story: Story, editors: [(Text, Editor)]) {
  are_both_open = story.first_reading.is_open(@now) and story.second_reading.is_open(@now)
  first = @jobs.size
  @add_job(story, :first_reading, editors, if are_both_open { first + 1 } else { none })
  @add_job(story, :second_reading, editors, if are_both_open { first } else { none })
}

fn Night.add_job(
  edit self,
  story: Story,
  task: Task,
  editors: [(Text, Editor)],
  other_reading: Size?,
) {
  if not story.progress(task).is_open(@now) { return }
  costs = editors.map<Cost?>(((id, editor)) => {
    if story.could_go_to(task, id, @now) { editor.estimate(task, story.words) } else { none }
  })

  @jobs.push(Job { page: @pages.size, story_id: story.id, task, costs, other_reading })
}

// Why a page won't close on time.
pub type Obstacle = past_closing | nobody_in_time | no_room
pub Obstacle is Json

// Returns what would keep a page with work left from being on time, even if every other page
// slipped.
pub fn Night.obstacle(self, page: PageWork) -> Obstacle? {
  if @now > page.closes_at { return :past_closing }
  if page.held_until is some(until) and until > page.closes_at { return :nobody_in_time }
  for position in page.jobs {
    job = @jobs[position]
    needed = if job.other_reading is none { 1 } else { 2 }
    if not @has_editors_for(job, needed, page.closes_at) { return :nobody_in_time }
  }

  none
}

fn Night.has_editors_for(self, job: Job, needed: Size, deadline: Moment) -> Bool {
  var able = List<Size>()
  for slot in @slots {
    cost = job.costs[slot.editor] else continue
    if slot.starts_at + cost <= min(slot.ends_at, deadline) { able.push_unique(slot.editor) }
    if able.size == needed { return true }
  }

  false
}
