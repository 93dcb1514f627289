import ./desk
import ./made_up { add_editor, add_page, minute }
import ./state { HeldTask }
import ./under_way { finish_at, night_under_way }

// Finishes the tasks that editors have, each when it's due. One that's overdue takes another minute
// if the shift has that long.
fn finish_held_tasks(edit state: State, now: Moment) {
  for held in state.held_tasks().filter(it => now <= it.hold.shift_ends_at) {
    at = if now <= held.hold.due_at { held.hold.due_at } else { now + 1m }
    finish_at(edit state, held, min(at, held.hold.shift_ends_at))
  }
}

// Has the editors do just what the schedule says, under the stories' own rules. Each task has to
// start just when its editor has had 15 seconds to ask, or now if that's later.
fn carry_out(start: State, schedule: Schedule, now: Moment) -> State {
  var state = copy start
  finish_held_tasks(edit state, now)
  for it in schedule.assignments {
    editor = state.editor(it.editor)
    shift = editor.shift_covering(it.starts_at, it.ends_at) else panic("it's outside their shifts")
    since = max(shift.starts_at, editor.last_finished_at else shift.starts_at)
    expect it.starts_at == max(now, since + 15s)
    if state.task_of(it.editor) is some(lapsed) {
      desk.release(edit state, lapsed.story_id, lapsed.task)
    }

    expect state.change_story(
      it.story,
      story => story.give(it.task, it.editor, editor, it.starts_at),
    )
    held = state.task_of(it.editor) else panic("it has just been given")
    expect held.hold.due_at == it.ends_at
    finish_at(edit state, held, it.ends_at)
  }

  state
}

// When the last of the page's tasks was done, or none if one of them isn't.
fn done_at(page: Page) -> Moment? {
  var times = List<Moment>()
  for story in page.stories {
    for task in Task.all {
      :done(finished) = story.progress(task) else return none
      times.push(finished.at)
    }
  }

  times.max()
}

fn expect_true_schedule(state: State, now: Moment) {
  schedule = Schedule(state, now)
  expect schedule.pages.map(it => it.id).sorted() == state.pages.all().keys()
  expect schedule.pages.map(it => it.closes_at).is_sorted()

  ending = carry_out(state, schedule, now)
  for shown in schedule.pages {
    page = state.pages.get(shown.id) else panic("it was listed")
    done = done_at(ending.pages.get(shown.id) else panic("no page is removed"))
    expected: Outlook = if page.stories.is_empty() {
      :empty
    } else if done_at(page) is not none {
      :ready
    } else if page.has_slipped {
      :slipped
    } else if done is some(at) and at <= page.closes_at {
      :on_time
    } else {
      :let_slip
    }

    expect shown.outlook == expected and shown.closes_at == page.closes_at
    expect shown.ready_at == if expected is :on_time { done } else { none }
    expect (shown.reason is not none) == (expected is :let_slip)
    expect (shown.reason == :past_closing) == (expected is :let_slip and now > page.closes_at)
  }
}

// The seconds put the time between the whole minutes that everything else falls on.
type Seconds = Int where 0 <= it < 60

test "whenever the chief looks, carrying the schedule out does just what they were shown" (
  seed: Int,
  seconds: Seconds,
) {
  (state, now) = night_under_way(seed)
  expect_true_schedule(state, minute(now) + seconds * 1s)
}

// Without this, a change to `night_under_way` could leave the test above with only fresh nights.
test "that holds of nights with held, overdue and lapsed tasks, a last plan and every outlook" {
  var seen = Set<Text>()
  for seed in 0..100 {
    (state, minutes) = night_under_way(seed)
    now = minute(minutes) + 30s * (seed % 2)
    expect_true_schedule(state, now)

    if state.last_plan.size() > 0 { seen.add("last plan") }
    for page in Schedule(state, now).pages { seen.add(page.reason?.name else page.outlook.name) }

    for HeldTask { hold, .. } in state.held_tasks() {
      seen.add(
        if hold.has_lapsed(now) { "lapsed" } else if now > hold.due_at { "overdue" } else { "held" }
      )
    }
  }

  expect seen == Set.of<Text>([
    "held", "overdue", "lapsed", "last plan", "empty", "ready", "slipped", "on_time",
    "past_closing", "nobody_in_time", "no_room",
  ])
}

test "an overdue editor isn't counted on past the end of their shift" {
  var state = State {}
  add_editor(edit state, "ann", 1, [(0, 15)])
  add_editor(edit state, "bo", 1, [(0, 15)])
  add_page(edit state, "front", 60, [("wes", 1000)])
  for _ in 0..2 {
    finish_at(edit state, desk.next_task(edit state, "bo", minute(0)), minute(0))
  }

  _ = desk.next_task(edit state, "ann", minute(0))
  expect Schedule(state, minute(13)).pages[0].ready_at == minute(14)
  expect Schedule(state, minute(14) + 30s).pages[0].ready_at == minute(15)
}
