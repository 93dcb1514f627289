// What's proved of a Night: each page has all of its remaining work, and each slot is really free.
part of night

pub spec fn Night.is_true_to(self, state: State) -> Bool {
  editors = state.editors.entries()
  @editor_ids == editors.map(((id, _)) => id)
    and are_apart(@slots)
    and (every slot in @slots { slot.is_free(state, @now) })
    and (every i, work in @pages {
      state.pages.row(work.id) is some(page) and work.has_work_of(page, i, @jobs, @now)
    })
    and (every job in @jobs {
      state.story(job.story_id) is some(story) and job.is_of(story, editors, @now)
    })
    and are_distinct(@jobs, 0)
}

// ## Slots

spec fn Slot.is_free(self, state: State, now: Moment) -> Bool {
  state.editors.entries().get(@editor) is some((id, editor))
    and @starts_at >= now
    and @is_in_shift(editor)
    and is_free_by(state, id, @starts_at, now)
}

// Whether the editor should have finished any task that they have now.
pub spec fn is_free_by(state: State, editor_id: Str, time: Moment, now: Moment) -> Bool {
  every id: Text, task: Task {
    if state.progress(id, task) is :held(hold) and hold.editor == editor_id {
      now > hold.shift_ends_at or is_over_by(hold, time, now)
    }
  }
}

spec fn Slot.is_in_shift(self, editor: Editor) -> Bool {
  any shift in editor.shifts { shift.starts_at <= @starts_at and shift.ends_at == @ends_at }
}

pub spec fn Night.leaves_time_to_ask(self, state: State) -> Bool {
  every slot in @slots { slot.leaves_time_to_ask(state, @now) }
}

spec fn Slot.leaves_time_to_ask(self, state: State, now: Moment) -> Bool {
  state.editors.entries().get(@editor) is some((id, editor))
    and @is_well_into_shift(editor)
    and is_free_by(state, id, @starts_at - 15s, now)
    and if editor.last_finished_at is some(at) { at + 15s <= @starts_at } else { true }
}

spec fn Slot.is_well_into_shift(self, editor: Editor) -> Bool {
  any shift in editor.shifts {
    shift.starts_at + 15s <= @starts_at < @ends_at and shift.ends_at == @ends_at
  }
}

spec fn are_apart(slots: [Slot]) -> Bool {
  every j in 0..slots.size {
    every i in 0..j {
      slots[i].editor != slots[j].editor or slots[i].ends_at + 15s <= slots[j].starts_at
    }
  }
}

// Whether a task in hand should be done by this time. An overdue one gets another minute, or else
// the rest of the shift.
pub spec fn is_over_by(hold: Hold, time: Moment, now: Moment) -> Bool {
  hold.due_at <= time and (now <= hold.due_at or now + 1m <= time or hold.shift_ends_at <= time)
}

// ## Pages and jobs

// Whether each of the page's tasks is done, is one of these jobs, or is covered by `held_until`.
spec fn PageWork.has_work_of(self, page: Page, position: Int, jobs: [Job], now: Moment) -> Bool {
  @closes_at == page.closes_at and every story in page.stories {
    every task: Task {
      match story.progress(task) {
        :done(_) => true
        :held(hold) if now <= hold.shift_ends_at =>
          @held_until is some(until) and is_over_by(hold, until, now)
        else => any at in @jobs {
          jobs.get(at) is some(job)
            and job.page == position
            and job.story_id == story.id
            and job.task == task
        }
      }
    }
  }
}

spec fn has_jobs_of(jobs: [Job], page: Page, position: Size, now: Moment) -> Bool {
  (every job in jobs { job.page == position }) and every story in page.stories {
    every task: Task {
      has_job(jobs, story.id, task) or not story.progress(task).is_open(now)
    }
  }
}

spec fn has_job(jobs: [Job], story_id: Str, task: Task) -> Bool {
  any job in jobs { job.story_id == story_id and job.task == task }
}

// Whether this is an open task of one of the page's stories.
spec fn Job.is_on(self, page: Page, editors: [(Text, Editor)], now: Moment) -> Bool {
  any story in page.stories { @is_of(story, editors, now) }
}

spec fn Job.is_of(self, story: Story, editors: [(Text, Editor)], now: Moment) -> Bool {
  story.id == @story_id
    and story.progress(@task).is_open(now)
    and @has_costs_of(story, editors, now)
    and @waits_for(story, now)
}

spec fn Job.waits_for(self, story: Story, now: Moment) -> Bool {
  if @not_before is some(time) { is_in_by(story, time, now) } else { story.expected_at is none }
}

// Whether the story is filed, or should have been in for 15 seconds by this time. A late one is
// taken to come in a minute.
pub spec fn is_in_by(story: Story, time: Moment, now: Moment) -> Bool {
  expected_at = story.expected_at else return true
  expected_at + 15s <= time and (now <= expected_at or now + 75s <= time)
}

spec fn Job.has_costs_of(self, story: Story, editors: [(Text, Editor)], now: Moment) -> Bool {
  opaque
  @costs.size == editors.size and every i, (id, editor) in editors {
    if @costs[i] is some(cost) {
      story.could_go_to(@task, id, now) and cost == editor.estimate(@task, story.words)
    }
  }
}

// No task is there twice, and a story's two readings name each other. In the night, these jobs
// start at `first_job`.
spec fn are_distinct(jobs: [Job], first_job: Int) -> Bool {
  every i, job in jobs {
    every j, other in jobs {
      if i != j and job.story_id == other.story_id {
        job.task != other.task
          and (job.task is :headline
            or other.task is :headline
            or (job.other_reading is some(at) and at == first_job + j))
      }
    }
  }
}

// ## Terms for a timetable's claims

pub spec fn Job.cost_for(self, slot: Slot) -> Cost? { try @costs.get(slot.editor) }

pub spec fn Night.is_in_time(self, page: Size, micros: Int) -> Bool {
  @pages.get(page) is some(work) and micros <= work.closes_at.micros()
}

// Whether these jobs are the two readings of a story.
pub spec fn Night.are_paired(self, job: Size, other: Size) -> Bool {
  job != other
    and @jobs.get(job) is some(first)
    and @jobs.get(other) is some(second)
    and first.other_reading == other
    and second.other_reading == job
}

// Whether the job's story is in, and the slot's editor may do it, and has time if they do it first.
// It also ends by its page's closing time, unless that page has slipped or is past saving.
pub spec fn Night.can_start(self, job: Size, slot: Slot) -> Bool {
  @jobs.get(job) is some(it)
    and it.not_before is none
    and it.cost_for(slot) is some(cost)
    and slot.starts_at + cost <= slot.ends_at
    and if @pages.get(it.page) is some(page) and slot.starts_at + cost > page.closes_at {
      page.has_slipped or page.obstacle is some(:past_closing | :nobody_in_time)
    }
}
