// Lemmas for the proof that a Night is true to the state.
part of night

// No job of an earlier page is for one of this page's stories.
proof fn stories_are_new(
  state: State,
  pages: [(Text, Page)],
  position: Size,
  jobs: [Job],
  editors: [(Text, Editor)],
  now: Moment,
) {
  require position < pages.size
  require every i in 0..pages.size { state.pages.row(pages[i].0) == pages[i].1 }
  require every i in 0..position { pages[i].0 != pages[position].0 }
  require every job in jobs {
    job.page < position and job.is_on(pages[job.page].1, editors, now)
  }

  claim if state.is_valid() {
    every job in jobs {
      every story in pages[position].1.stories { story.id != job.story_id }
    }
  }

  if state.is_valid() {
    prove every job in jobs {
      state.manuscripts.row(job.story_id)?.page_id == pages[job.page].0
    }
  }
}

proof fn lists_every_job(
  page: Page,
  position: Size,
  first_job: Size,
  jobs: [Job],
  positions: [Size],
  now: Moment,
) {
  require first_job <= jobs.size and has_jobs_of(jobs[first_job..], page, position, now)
  require positions.size == jobs.size - first_job
    and every i, at in positions { at == first_job + i }
  claim every story in page.stories {
    every task: Task {
      if story.progress(task).is_open(now) {
        any at in positions {
          jobs.get(at) is some(job)
            and job.page == position
            and job.story_id == story.id
            and job.task == task
        }
      }
    }
  }

  prove every at in first_job..jobs.size { positions[at - first_job] == at }
  prove every story in page.stories {
    every task: Task {
      if story.progress(task).is_open(now) {
        any at in first_job..jobs.size {
          jobs[at].story_id == story.id and jobs[at].task == task and jobs[at].page == position
        }
      }
    }
  }
}
