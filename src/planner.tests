import ./delays { late_stories }
import ./exhaustive
import ./made_up {
  add_editor, add_expected, add_filed, add_page, headline_for, minute, random_night, with_editors,
}
import ./state { State }

// Plans the night and returns the ids of the pages that are kept. It also carries the timetable
// out, under the stories' own rules, to see that each of those pages is really done in time.
fn kept_pages(start: State) -> List<Text> {
  night = Night(start, minute(0))
  timetable = make_timetable(night, night.jobs.map<Size?>(_ => none), [])
  var state = copy start, free_at = Map<Text, Moment>()
  for booking in timetable.bookings(night) {
    job = night.jobs[booking.job]
    id = night.editor_ids[night.slots[booking.slot].editor]
    editor = state.editor(id)
    expect booking.starts_at >= (free_at.get(id) else minute(0)) + 15s
    story = state.locate(job.story_id).story()
    if start.locate(story.id).story().expected_at is some(at) {
      expect booking.starts_at >= at + 15s
      if not story.is_filed() { state.file_expected(story.id, "Text", story.words) }
    }

    expect state.change_story(job.story_id, it => it.give(job.task, id, editor, booking.starts_at))

    headline = headline_for(job.task)
    hold =
      state.change_story(job.story_id, it => it.finish(job.task, id, headline, booking.ends_at))
    expect hold.due_at == booking.ends_at <= state.locate(job.story_id).page.closes_at
    free_at[id] = booking.ends_at
  }

  done = state.open_pages().filter(((_, page)) => page.is_done()).map(((id, _)) => id).sorted()
  expect done == timetable.pages.map(page => night.pages[page].id).sorted()
  done
}

test "a page is kept if its work ends just as it closes" {
  for seconds in [29s, 30s] {
    var state = with_editors(["ann", "bo"])
    add_page(edit state, "front", minute(12) + seconds, [("wes", 1000)])
    expect kept_pages(state).has("front") == (seconds == 30s)
  }
}

test "a page isn't kept if only one editor may read one of its stories" {
  var state = with_editors(["ann", "bo"])
  add_page(edit state, "front", minute(600), [("wes", 100), ("ann", 100)])
  add_page(edit state, "back", minute(600), [("wes", 100)])
  expect kept_pages(state) == ["back"]
}

test "a reading isn't split across a class" {
  var state = State {}
  add_editor(edit state, "ann", 1, [(0, 600)])
  add_editor(edit state, "bo", 1, [(0, 9), (10, 19)])
  add_page(edit state, "front", minute(600), [("wes", 1000)])
  expect kept_pages(state).is_empty()
}

test "no time is planned for a page that the chief has let slip" {
  var state = with_editors(["ann", "bo"])
  for id in ["a", "b"] { add_page(edit state, id, minute(13), [("wes", 1000)]) }
  expect kept_pages(state) == ["a"]
  _ = state.pages.update("a", page => page.revise("a", minute(13), has_slipped: true))
  expect kept_pages(state) == ["b"]
}

test "a night with no editors or no pages has an empty plan" {
  var state = State {}
  add_page(edit state, "front", minute(60), [("wes", 100)])
  expect kept_pages(state).is_empty() and kept_pages(with_editors(["ann", "bo"])).is_empty()
}

test "every timetable can be carried out" (seed: Int) {
  _ = kept_pages(random_night(seed, editors: 4, pages: 5, max_stories: 3, length: 120).state())
}

test "one big page slips so that two small ones can close" {
  var state = with_editors(["ann", "bo"])
  add_page(edit state, "big", minute(23), [("wes", 2000)])
  for id in ["a", "b"] { add_page(edit state, id, minute(24), [("wes", 1000)]) }
  expect kept_pages(state) == ["a", "b"]
}

test "the only editors who may read a story are saved for it" {
  var state = State {}
  for id in ["ann", "bo"] { add_editor(edit state, id, 1, [(0, 11)]) }
  for id in ["cy", "di"] { add_editor(edit state, id, 1, [(1, 20)]) }
  add_page(edit state, "a", minute(20), [("wes", 1000)])
  add_page(edit state, "b", minute(20), [("cy", 1000)])
  expect kept_pages(state) == ["a", "b"]
}

// The search doesn't promise this of every night, so these have fixed seeds. Three in four of them
// are overloaded. On night 317 it runs out of rounds before it finds the way to keep a fourth page.
test "on 499 of 500 small nights, no way of sharing out the work keeps more pages" {
  set_time_limit(120s)
  for seed in 0..500 {
    night = random_night(seed, editors: 3, pages: 5, max_stories: 2, length: 80)
    missed = exhaustive.most_pages(night) - kept_pages(night.state()).size
    expect missed == if seed == 317 { 1 } else { 0 }
  }
}

test "on 200 small nights with copy still to come, no way or order of working keeps more pages" {
  set_time_limit(120s)
  var overloaded = 0
  for seed in 0..200 {
    night = random_night(seed, editors: 3, pages: 5, max_stories: 2, length: 80).with_copy_out(seed)
    most = exhaustive.best_with_copy_out(night).pages
    expect kept_pages(night.state()).size == most
    if contenders(Night(night.state(), minute(0))).size > most { overloaded += 1 }
  }

  expect overloaded >= 50
}

test "on 200 small nights with shared bylines, no way of sharing out the work keeps more pages" {
  set_time_limit(120s)
  var costly = 0
  for seed in 0..200 {
    var night = random_night(seed, editors: 3, pages: 5, max_stories: 2, length: 80)
    if seed >= 150 { night = night.with_copy_out(seed) }
    shared = night.with_bylines(seed)
    most = if seed >= 150 {
      exhaustive.best_with_copy_out(shared).pages
    } else {
      exhaustive.most_pages(shared)
    }

    expect kept_pages(shared.state()).size == most
    if kept_pages(night.state()).size > most { costly += 1 }
  }

  expect costly >= 50
}

test "on 200 small nights with late stories, no plan keeps more pages, or as many and fewer late" {
  set_time_limit(120s)
  var ties = 0
  for seed in 0..200 {
    night = random_night(seed, editors: 3, pages: 5, max_stories: 2, length: 80)
      .with_copy_out(seed)
      .with_late_copy(seed)
    state = night.state()
    late = Set.of(late_stories(state, minute(0), id => id).map(it => it.page))
    kept = kept_pages(state)
    best = exhaustive.best_with_copy_out(night)
    expect (kept.size, kept.count(id => late.has(id))) == (best.pages, best.late)

    // These stories are planned for the same time, but aren't late yet.
    var punctual = copy night
    for id, at in night.expected {
      if at < 0 { punctual.expected[id] = 1 }
    }

    if kept_pages(punctual.state()).count(id => late.has(id)) > best.late { ties += 1 }
  }

  expect ties >= 20
}

test "on the largest night, every page with a late story gives way to an equal one that's filed" {
  set_time_limit(120s)
  var state = State {}
  for i in 0..100 { add_editor(edit state, "editor{i}", 1, [(0, 600)]) }
  for i in 0..64 {
    id = "{if i < 32 { "late" } else { "page" }}{i}-"
    add_page(edit state, id, minute(100), [])
    if i < 32 {
      add_expected(edit state, id, "wes", 500, minute(-10))
    } else {
      add_filed(edit state, id, "wes", 500)
    }

    for _ in 1..30 { add_filed(edit state, id, "wes", 500) }
  }

  kept = kept_pages(state)
  expect kept.size >= 20 and kept.all(id => id.starts_with("page"))
}
