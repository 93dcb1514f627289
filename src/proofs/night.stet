// Lemmas for the proof that a Night is true to the state.
part of night

// No job of an earlier page is for one of this page's stories.
proof fn stories_are_new(
  state: State,
  pages: [(Text, Page)],
  position: Size,
  jobs: [Job],
  editors: [(Text, Editor)],
  now: Moment,
) {
  require position < pages.size
  require every i in 0..pages.size { state.pages.row(pages[i].0) == pages[i].1 }
  require every i in 0..position { pages[i].0 != pages[position].0 }
  require every job in jobs {
    job.page < position and job.is_on(pages[job.page].1, editors, now)
  }

  claim if state.is_valid() {
    every job in jobs {
      every story in pages[position].1.stories { story.id != job.story_id }
    }
  }
}
